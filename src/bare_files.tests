import ./listings { Entry }
import ./sample_pairs { Detail, kettle, paired }
import ./samples { page }

table Ending | text: Str {
  slash      | "/"
  bare       | ""
  html       | ".HTML"
  php        | ".php"
}

table FileEnding | text: Str {
  jpg            | ".jpg"
  png            | ".PNG"
  pdf            | ".pdf"
  webp           | ".webp"
}

type FileCount = Int where 1 <= it <= 30

test "a page goes to its successor or to nothing, however well files fit it" (
  before: Ending,
  after: Ending,
  file_ending: FileEnding,
  detail: Detail,
  file_count: FileCount,
  has_titled_files: Bool,
  survives: Bool,
) {
  title = "Cast iron kettle"
  (source, target) = ("/cast-iron-kettle{before.text}", "/p/cast-iron-kettle{after.text}")
  files = List.filled_by(file_count, n => {
    page("/{n}/cast-iron-kettle{file_ending.text}", if has_titled_files { title } else { "" })
  })

  others = List.filled_by(10, n => page("/other{n}", text: "other{n}"))
  successors: List<Entry> = if survives { [page(target, title, kettle)] } else { [] }
  expect paired([detail.of(source, title, kettle)], others + files + successors)
    == ["{source} {if survives { target[..] } else { "-" }}"]
}

test "a page may go to a file that's listed with its text" {
  expect paired([page("/kettle.html", "Kettle", kettle)], [page("/care.pdf", "", kettle)])
    == ["/kettle.html /care.pdf"]
}

test "an old picture doesn't make its page a lookalike" {
  post = page("/2019/smoked-lapsang-souchong/", "Smoked lapsang souchong")
  pictures = List.filled(each(0, 1), page("/smoked-lapsang-souchong-fujian-pinewood.jpg"))
  expect paired([post] + pictures, [page("/tea/", "Smoked lapsang souchong", "Fujian pinewood")])[0]
    == "/2019/smoked-lapsang-souchong/ /tea/"
}
