test "labels keep off the link between their dots" {
  labels = arrange([vec2(0.0, 0.0), vec2(500.0, 0.0)], [7.0, 7.0], [Pair(0, 1)], [80.0, 80.0])
    else panic("there's room")
  expect labels.map(label => label.center) == [vec2(-50.0, 0.0), vec2(550.0, 0.0)]
}

test "a label that's hemmed in has no place" {
  grid = List.filled_by(9, at => vec2(20.0 * F64(at % 3), 20.0 * F64(at / 3)))
  expect arrange(grid, List.filled(9, 7.0), [], List.filled(9, 80.0)) is none
}

test "a long name keeps both its ends" {
  expect shortened("é".repeat(40)) == "é".repeat(40)
  expect shortened("a{"é".repeat(39)}z") == "a{"é".repeat(19)}…{"é".repeat(18)}z"
}

// Each of these is one letter to a reader, and all but the first have several code points.
table Letter     | written: Str {
  plain          | "a"
  accented       | "e\u{301}"
  twice_accented | "e\u{323}\u{302}"
  devanagari     | "\u{915}\u{93f}"
  hangul         | "\u{1112}\u{1161}\u{11ab}"
  flag           | "\u{1f1ef}\u{1f1f5}"
  joined_emoji   | "\u{1f469}\u{200d}\u{1f4bb}"
}

test "a name is counted and cut in letters as a reader sees them" {
  kinds = [each(Letter.all), each(Letter.all)]
  letters = List.filled_by(each(1, 39, 40, 41, 42, 90), at => Text(kinds[at % 2].written))
  name = letters.join("")
  expected = if letters.size <= 40 {
    name
  } else {
    "{letters[..20].join("")}…{letters[letters.size - 19..].join("")}"
  }

  expect captions([name]) == [expected]
}

test "only the names that would read the same are left whole" {
  [first, second, third] = ["{"a".repeat(25)}1", "{"a".repeat(25)}2", "b".repeat(26)].map(
    start => "{start}{"z".repeat(25)}"
  ) else panic("there are three")
  expect captions([first, second, third]) == [first, second, "{"b".repeat(20)}…{"z".repeat(19)}"]
  expect captions([first, shortened(first)]) == [first, shortened(first)]
}

// Chromium draws this name 312 pixels wide.
test "a name in Cyrillic capitals has room" {
  expect text_width("ШИРОКИЙ_ИМПУЛЬС_ММВБ_ФЬЮЧЕРСЫ_19") >= 312.0
}

// The most pixels that each of these took in Chromium, in Liberation Sans, which has Arial's
// widths. The picture shows a tab or a newline as a space, and other control characters as U+FFFD.
const measured: List<(F64, Text)> = [
  (3.9, " !',./:;I[\\]fijlt|\u{a0}¦·ÌÍÎÏìíîïĨĩĪīĬĭĮįİıĵĺļłţŧſ\u{387}ΐΙΪίιϊІЇіїј‘’‚‛\t\n"),
  (4.7, "()-`r\{}¡¨²³´¸¹ľŀŕŗř‐‑“”„․‧"),
  (7.0, "\"*J^cksvxyzª°ºçýÿćĉċčĳĴķĸśŝşšťŷźżžΊέγεζκλνξςτЈгзкстухѓѕќў‖•↑↓"),
  (7.8, "#$0123456789?L_abdeghnopqu¢£¤¥§«¯±¶»àáâãäåèéêëðñòóôõö÷ùúûüþāăąđē"),
  (7.8, "ĕėęěĝğġģĥħĹĻĽĿŁńņňŋōŏőũūŭůűųΓήΰδηθουχϋόύЃГавенопрчьэяѐёђєћџ–‗\u{201f}†‡"),
  (7.8, "€≤≥"),
  (8.2, "+<=>~¬µ×άαβμρЌКбдийлцѝ−"),
  (9.4, "&ABEFKPSTVXYZ¿ÀÁÂÃÄÅÈÉÊËÝÞßøĀĂĄďĒĔĖĘĚĶŉŚŜŞŠŢŤŦŶŸŹŻŽΆΑΒΔΕΖΚΛΞΡΣΤΥ"),
  (9.4, "ΧΫσφЀЁЅЎАБВЕЗЛРТУХЧЬжъ‒‣‥"),
  (10.2, "CDHNRUwÇÐÑÙÚÛÜĆĈĊČĎĐĤĦŃŅŇŊŔŖŘŨŪŬŮŰŲŵΗΝΠπψЄЍЏДИЙНПСЭЯмы"),
  (10.9, "GOQ©®ÒÓÔÕÖØĜĞĠĢĲŌŎŐΌΏΘΟΩОФЦю"),
  (11.7, "Mm¼½¾ΈΜΦΨωώМЪфшщњ"),
  (12.5, "%æΉΎЂЋЫ❤"),
  (13.3, "WœŴЖШЩљ"),
  (14.0, "ÆŒ—―…‰™←→↔"),
  (14.4, "@ЊЮ\u{fffd}\u{1}"),
  (15.1, "Љ№"),
  (17.5, "⭐📈🚀"),
]

test "no character is wider in a browser than its estimate" {
  var too_wide = ""
  for (pixels, characters) in measured {
    for c in characters.chars {
      if text_width("{c}") < pixels { too_wide.push_char(c) }
    }
  }

  expect too_wide == ""
}
