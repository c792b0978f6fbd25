fn summary(source: Str) -> Text {
  read(source)
    .map(event => match event {
      :open(tag) => "({tag} "
      :text(words) => words
      :close => Text(")")
    })
    .join("")
}

test "elements and text are read, and all that surrounds them is skipped" {
  source = `
    <?xml version="1.0"?> <!DOCTYPE kml [<!ENTITY a "b">] >
    <!-- <no> --><k:a xmlns:k = 'u' b="1>2" ><é/><?no?><c
    >&lt;&gt;&amp;&quot;&apos;&#233;&#x1F600;<![CDATA[<&]]></c ></k:a>
    <!-- end -->
    `
  expect summary(source) == `(a (é )(c <>&"'é😀<&))`
}

test "XML that's malformed is refused" {
  source = each(
    "",
    "<a>",
    "</a>",
    "<a></b>",
    "<a><b></a></b>",
    "<k:a></a>",
    "<a/><a/>",
    "<a/>x",
    "x<a/>",
    "<a>1 < 2</a>",
    "<a>A & B</a>",
    "<a>&nbsp;</a>",
    "<a>&#xD800;</a>",
    "<a>&amp</a>",
    "<a b/>",
    "<a b=c/>",
    `<a b="><c/><d e="></a>`,
    "<a><!-- </a>",
    "<a><![CDATA[</a>",
    "<a><!b/></a>",
  )
  expect read(source) fails scan.ParseError { .. }
}

test "any text is either read or refused" (text: Text) {
  _ = read("<a>{text}</a>") catch _ { return }
}
