import ./plain_text

// The names are separated by spaces.
fn short(names: Str) -> Text {
  shorten(names.words().map(name => copy name.bytes), []).join(" ").utf8_lossy()
}

test "a name loses all its folders, of any kind" {
  expect short("firmware/lift3/src/doors/door.c:41") == "door.c:41"
  expect short(`C:\src\drive.c:7 ../build/..\src//./can.c:95 /weigh.c:64`)
    == "drive.c:7 can.c:95 weigh.c:64"
  expect short("a/. a/..") == ". .."
}

test "a name with no folders, or that ends with one, stays whole" {
  names = `door.c:41 lift3/boot/ lift4/boot/ lift3\rom\ / a//`
  expect short(names) == names
}

test "names that would be the same keep just the folders that tell them apart" {
  expect short("lift/motor/f lift/cabin/f lift/cabin/g") == "motor/f cabin/f g"
  expect short("x/a/src/f x/lib/f x/b/src/f") == "a/src/f lib/f b/src/f"
  expect short(`x/a/f x/a\f x/a//f x/a/./f`) == `a/f a\f /f ./f`
}

test "a name that another ends with stays whole, and the other keeps one more folder" {
  expect short("f x/y/a/f a/f /f") == "f y/a/f a/f /f"
}

test "a name that only ends with another's letters keeps no folder" {
  expect short("a/door.c:4 a/backdoor.c:4 a/door.c:41") == "door.c:4 backdoor.c:4 door.c:41"
}

// With so few letters, drawn names often have the same end.
table Letter | byte: u8 {
  a          | 'a'
  dot        | '.'
  slash      | '/'
  backslash  | '\\'
}

type Word = List<Letter> where it.size <= 6

test "any names are shortened as the plain checker does, and stay apart" (words: List<Word>) {
  ending = each("", "/f")
  names = Set.of(words.map(word => concat([word.map(letter => letter.byte), ending]))).keys()
  shown = shorten(names, [])
  expect shown == names.map(name => plain_text.short_name(name, names))
  expect Set.of(shown).size == names.size

  // A name is the same however few of the others are shown.
  for count in 0..names.size {
    expect shorten(names[..count], names[count..].map(name => name[..])) == shown[..count]
  }
}
