fn words_in(html: Str) -> Text { words(html, has_image: false) }

test "tags are dropped, but a break is a space and an image is named" {
  expect words_in("Not 1-<b>Across</b> (<i>3</i>)") == "Not 1-Across (3)"
  expect words_in("a{each("<br>", "<BR/>", "<br clear=all>", "</br>")}b") == "a b"
  expect words_in("a{each("<img>", `<IMG src="b.png">`)}b") == "a[image]b"
  expect words_in("a{each("<bra>", "<imgx>", "</img>", "<a\nbr>")}b") == "ab"
}

test "references are read just once" {
  expect words_in("&amp;&lt;&gt;&quot;&apos;&#39;&#xE9;") == `&<>"''é`
  expect words_in("a&shy;&zwnj;&zwj;b") == "a\u{ad}\u{200c}\u{200d}b"
  expect words_in("&lt;b&gt; &amp;lt; &#38;#38;") == "<b> &lt; &#38;"
  expect words_in("&l<i>t; R&B &&lt;") == "&lt; R&B &<"
}

test "what's neither a tag nor a known reference stays as it's written" {
  text = each("caf&eacute;", "&AMP;", "&amp", "&#xD800;", "<3 >", "<!-- a -->", "a > b <i", "<")
  expect words_in(text) == text
  expect words_in("<i>a</i> <b &amp; c") == "a <b & c"
}

test "white space becomes one space, and nothing invisible stays at the ends" {
  expect words_in("a \n\t&nbsp;<br>&ensp;&emsp;<i>&thinsp;\u{202f}\u{3000}b") == "a b"
  expect words_in(" \u{200b}&shy; <br>a\u{200b}b&#0;&nbsp;\u{fe0f}") == "a\u{200b}b"
}

test "a clue with an image begins by saying so" {
  expect words(" (3)", has_image: true) == "[image] (3)"
  expect words(each("", "&nbsp;", "\u{200b}"), has_image: true) == "[image]"
  expect words("<img>", has_image: true) == "[image] [image]"
}
