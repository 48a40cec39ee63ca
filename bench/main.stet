// Times the package on feeds of made-up captions, beside `unicode.grapheme_count`, which examines
// every code point.

import captions
import random
import unicode
import extra/timing

const captions_per_feed = 20_000

table Feed | words: Str {
  ascii    | "golden hour at the lake with my favorite people, and coffee. #sunset #nofilter @ann.lee"
  english  | "it’s golden hour at the lake with my favorite people 😍 and a coffee ❤️ #sunset @ann.lee"
  french   | "un été à la plage, près de chez nous après le déjeuner très réussi ☀️ #vacances"
  russian  | "закат на озере с моими любимыми людьми и кофе 😍 #закат"
  arabic   | "غروب الشمس على البحيرة مع أعز الناس في قلبي شكراً #غروب"
  japanese | "今日は湖で夕日を見ました。 とてもきれいで、 カフェのコーヒーも美味しかったです✨ #夕焼け"
  korean   | "오늘 호수에서 가장 좋아하는 사람들과 노을을 봤어요 😍 #노을"
  hindi    | "झील के किनारे अपने प्रिय लोगों के साथ सूर्यास्त #शाम"
  emoji    | "👨‍👩‍👧‍👦 👍🏽 🇯🇵🇫🇷 ❤️ 🏳️‍🌈 🔥🔥 👩🏾‍💻"
  bengali  | "হ্রদের ধারে প্রিয় মানুষদের সঙ্গে সূর্যাস্ত #সন্ধ্যা"
  tamil    | "ஏரிக்கரையில் என் அன்பானவர்களுடன் சூரிய அஸ்தமனம் #மாலை"
  pointed  | "שְׁקִיעָה עַל הָאֲגַם עִם הָאֲנָשִׁים שֶׁלִּי #עֶרֶב"
  jamo     | "\u{1112}\u{1161}\u{11ab} \u{1102}\u{1169}\u{110b}\u{1173}\u{11af} \u{1112}\u{1169}"
  crlf     | "golden hour at the lake\r\n with my favorite people.\r\n #sunset"
  list     | "flour, butter, sugar, eggs. Method: whisk, fold... bake. #recipe"
  tiny     | "Hi ❤️ ok 😍"
}

// Most captions are a line or two, and one in ten runs up to 2,200 code points. A tiny one is a
// word.
fn make_captions(feed: Feed) -> List<Text> {
  var rng = random.new(1)
  words = feed.words.split(' ').list()
  List.filled_by(captions_per_feed, _ => {
    if feed is :tiny { return words[rng.below(words.size)] }

    var caption = "", left = rng.between(10, if rng.chance(0.1) { 2200 } else { 200 })
    while left > 0 {
      word = words[rng.below(words.size)]
      caption.add("{word} ")
      left -= word.char_count() + 1
    }

    caption
  })
}

// Returns the best of several rounds, as the time for a caption and the bytes in a second.
fn measure(texts: [Text], work: fn(Str) -> Int) -> Text {
  report = timing.run(timing.Options { rounds: 10 }, (edit bench) => {
    bench.time("feed", timing.inputs([0, 1]), first => texts[first..].sum(text => work(text)))
  })

  nanoseconds = report.cases[0].best()
  per_caption = (nanoseconds / F64(texts.size)).to_fixed(0)
  "{per_caption} ns {(F64(texts.sum(text => text.size)) / nanoseconds).to_fixed(2).pad_start(5)} GB/s"
}

fn folded_size(caption: Str) -> Int {
  captions.fold(caption, 125, 2, "… more").text.size catch _ { panic("the ending fits") }
}

fn print_row(cells: [Str]) {
  Console.print(cells.map(cell => cell.pad_start(20)).join(""))
}

fn main() {
  print_row(["feed", "grapheme_count", "length", "cursor_stops", "preview of 125", "fold of 125"])
  for feed in Feed.all {
    texts = make_captions(feed)
    if texts.any(text => captions.length(text) != unicode.grapheme_count(text)) {
      panic("the counts differ in the {feed.name} feed")
    }

    print_row([
      "{feed.name} ({texts.sum(text => text.size) / texts.size} B)",
      measure(texts, text => unicode.grapheme_count(text)),
      measure(texts, text => captions.length(text)),
      measure(texts, text => captions.cursor_stops(text).size),
      measure(texts, text => captions.preview(text, 125).size),
      measure(texts, text => folded_size(text)),
    ])
  }
}
