root /b
ship out
step stage
step publish
needs stage
