// Follows the name a in the folder /x/ck, whose links are written as in "a>b b>c".
fn followed(links: Str) -> (Text, Bool) {
  route = follow(FolderEntry { folder: "ck", name: "a" }, "/x/ck", entry => {
    prefix = "{entry.relative_path()}>"
    links.words().filter_map(link => copy (try link.strip_prefix(prefix))).first()
  })

  (route.entries.map(entry => entry.relative_path()).join(" "), route.leaves)
}

test followed {
  "b>a"                  => ("a", false)
  "a>b b>c"              => ("a b c", false)
  "a>./b//c b>d/e"       => ("a b d d/e d/e/c", false)
  "a>b/../c b>d/e"       => ("a b d d/e d d/c", false)
  "a>b/c b/c>../d"       => ("a b b/c d", false)
  "a>/x/ck/b b>../ck/c"  => ("a b c", false)
  "a>../../../../x/ck/b" => ("a b", false)
  "a>/x/ck2/b"           => ("a", true)
  "a>b b>../y/../ck/c"   => ("a b", true)
}

test "a loop ends" {
  expect followed("a>a") == (List.filled(41, "a").join(" "), false)
}
