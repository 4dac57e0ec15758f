remove clean cache
read clean site
write clean site.old
remove clean site
read cc cache
read cc site
write cc app
