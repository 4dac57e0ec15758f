fn named(path: Str, root: Str = "/build/pkg") -> Text {
  (Root.of(root) else panic("the root is absolute")).name_of(path)
}

test "every spelling of a path gives the same name" {
  path = each("src/a.c", "./src//a.c", "obj/../src/a.c", "../pkg/src/a.c", "/build/pkg/src/a.c/")
  expect named(path) == "src/a.c"
  expect named(each(".", "src/..", "/build/pkg/")) == "."
}

test "a file outside the root has an absolute name" {
  expect named("../other/a") == "/build/other/a"
  expect named("/build/pkg2/a") == "/build/pkg2/a"
  expect named("..") == "/build"
  expect named("../../../..") == "/"
}

test "a root is absolute, and may be spelled in any way" {
  expect Root.of("build") is none
  expect named("/build/pkg/a", root: "//build/./pkg/") == "a"
  expect named("/etc/hosts", root: "/") == "etc/hosts"
}

table Part | text: Str {
  empty    | ""
  here     | "."
  up       | ".."
  build    | "build"
  pkg      | "pkg"
}

test "a name is its own name" (parts: List<Part>) {
  name = named(parts.map(part => part.text).join("/"))
  expect named(name) == name
}

test "a declared folder covers what's below it, and nothing else" {
  declared = Set<Text>.of(["src", "/usr"])
  expect covers(declared, each("src", "src/lib/a.c", "/usr/bin/cc"))
  expect not covers(declared, each("src2/a.c", "usr/a", "/src/a.c", ".", "/"))
}

test "the build folder and the rest of the machine don't cover each other" {
  expect folders_above("a/b/c") == ["a/b", "a", "."]
  expect folders_above("/a/b") == ["/a", "/"]
  expect folders_above(each(".", "/")).is_empty()
}
