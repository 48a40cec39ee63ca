// Makes up a photo service's feed: different captions of many lengths, in eleven languages.

import random { Rng }
import unicode
import xxh

// `share` is how many captions in a hundred are in the language, and `gap` goes between its words.
pub table Language | share: F64 | gap: Str {
  english          | 50.0       | " "
  spanish          | 5.0        | " "
  portuguese       | 5.0        | " "
  french           | 5.0        | " "
  vietnamese       | 5.0        | " "
  russian          | 5.0        | " "
  arabic           | 5.0        | " "
  hindi            | 5.0        | " "
  thai             | 5.0        | ""
  japanese         | 5.0        | ""
  korean           | 5.0        | " "
}

table vocabulary(language: Language) -> Str {
  :english    => english
  :spanish    => spanish
  :portuguese => portuguese
  :french     => french
  :vietnamese => vietnamese
  :russian    => russian
  :arabic     => arabic
  :hindi      => hindi
  :thai       => thai
  :japanese   => japanese
  :korean     => korean
}

const english = """
  the the a a and and of to in with my for this at on is so we you I our all was that of it’s I’m
  can’t we’re “home” “perfect” golden hour lake favorite people coffee weekend morning sunset
  beautiful grateful little moments summer friends family never forget finally back city light love
  new today happy birthday best trip ever throwback adventure Sunday kitchen recipe link bio 2027 —
  """
const spanish = """
  el la de de que y en un con mi por para los día más mañana corazón aquí también años playa vida
  amigos atardecer ¡qué ¿quién está feliz cumpleaños siempre gracias verano montaña pequeño café
  """
const portuguese = """
  o a de de que e do da em um com meu não você coração manhã são também praia vida amigos pôr sol
  saudade férias família gratidão sempre obrigada verão irmã é já até lindo dia
  """
const french = """
  le la de de et un une à en avec mon pour les été près déjeuner très réussi plage soirée forêt
  l’amour c’est aujourd’hui ça déjà là famille amis toujours merci petit cœur «\u{a0}voilà\u{a0}»
  """
const vietnamese = """
  hôm nay trời đẹp quá đi chơi với những người bạn của tôi cà phê buổi sáng ở Đà Lạt cuộc sống hạnh
  phúc gia đình yêu thương một ngày mới cảm ơn tất cả và là có không được biển
  """
const russian = """
  и в на с не я что это мой закат озере моими любимыми людьми кофе утро сегодня очень красиво лето
  друзья семья спасибо всегда счастье выходные город море «дома» новый день ещё жизнь —
  """
const arabic = """
  في من على مع هذا كل غروب الشمس البحيرة أعز الناس قلبي شكراً صباح الخير يوم جميل جداً الحمد لله
  العائلة الأصدقاء قهوة البحر رحلة سعيد الحياة دائماً أحب اليوم مدينة ذكريات أُمّي
  """
const hindi = """
  के में है और की से का यह एक झील किनारे अपने प्रिय लोगों साथ सूर्यास्त आज सुबह बहुत सुंदर दोस्तों परिवार
  धन्यवाद ज़िंदगी प्यार खुशी यात्रा चाय हमेशा नया दिन जन्मदिन शुभकामनाएँ यादें
  """
const thai = """
  วันนี้ อากาศ ดี มาก ไป เที่ยว ทะเล กับ เพื่อน ครอบครัว กาแฟ ตอนเช้า พระอาทิตย์ตก สวย ที่สุด ขอบคุณ
  ความสุข อร่อย น้ำ รัก ทุกคน ชีวิต วันหยุด เชียงใหม่ นะ ค่ะ และ ของ ใน
  """
const japanese = """
  今日 は の で を に が と も 湖 夕日 見ました とても きれい カフェ コーヒー 美味しかった です 友達
  家族 ありがとう 週末 旅行 東京 楽しい 一日 また 行きたい ランチ 写真 「最高」 久しぶり
  """
const korean = """
  오늘 호수에서 가장 좋아하는 사람들과 노을을 봤어요 커피 한 잔 주말 여행 너무 예쁜 하늘 친구 가족
  감사합니다 행복한 하루 맛있는 서울 카페 일상 또 가고 싶다 진짜 우리 ㅋㅋㅋ
  """
const emoji = """
  😍 😂 🔥 ✨ 🥰 🙏 🌊 🌸 🎉 😊 📸 💕 ☕ 🥹 😭 🌅 ❤️ ❤️ ❤️ ♥️ ☀️ ✈️ 👍🏽 🙌🏻 💪🏿 🫶🏼 🙏🏾 🇯🇵 🇧🇷 🇺🇸 🇫🇷
  👨‍👩‍👧‍👦 👩‍👩‍👦 👩🏾‍💻 🤷‍♀️ ❤️‍🔥 🏳️‍🌈
  """
const handles = "ann.lee marco_p the.daily.bite jun kim_sora wander.co lucia studio_north"

// What one caption is made from.
type Style { language: Language, words: [Str], has_emoji: Bool, has_tags: Bool }

type Writer { rng: Rng, emoji: List<Str>, handles: List<Str> }

// Returns `count` different captions, which are the same on every run.
pub fn make(count: Size, seed: u64 = 1) -> List<Text> {
  var writer = Writer {
    rng: random.new(seed),
    emoji: emoji.words().list(),
    handles: handles.words().list(),
  }

  words = Language.all.map(language => vocabulary(language).words().list())
  shares = Language.all.map(language => language.share)

  var feed = List<Text>(), seen = Set<u64>()
  feed.reserve_exact(count)
  while feed.size < count {
    language = Language.all[writer.rng.weighted(shares) else panic("the shares are positive")]
    has_emoji = writer.rng.chance(0.6)
    has_tags = writer.rng.chance(0.5)
    caption = writer.caption(Style { language, words: words[Int(language)], has_emoji, has_tags })
    if seen.add(xxh.xxh64(caption)) { feed.push(copy caption[..]) }
  }

  feed
}

fn Writer.caption(edit self, style: Style) -> Text {
  kind = @rng.float()
  text = if kind < 0.35 {
    @line(style, @rng.between(8, 30))
  } else if kind < 0.95 {
    @line(style, 40 + min(@rng.below(250), @rng.below(375)))
  } else {
    @story(style, 300 + min(@rng.below(1500), @rng.below(1500)))
  }

  is_latin = style.language is :spanish | :portuguese | :french | :vietnamese
  if is_latin and @rng.chance(0.25) { unicode.nfd(text) } else { text }
}

// Writes paragraphs, and then a block of hashtags.
fn Writer.story(edit self, style: Style, length: Int) -> Text {
  var text = ""
  while unicode.grapheme_count(text) < length - 40 {
    left = length - unicode.grapheme_count(text)
    text.add(@line(style, min(left, @rng.between(60, 300))))
    text.add(if @rng.chance(0.7) { "\n\n" } else { "\n" })
  }

  text + List.filled_by(@rng.between(5, 30), _ => @hashtag(style)).join(" ")
}

// Writes about `length` characters, which end with any emoji and tags.
fn Writer.line(edit self, style: Style, length: Int) -> Text {
  var ending = ""
  if style.has_emoji { ending.add(" {@some_emoji()}") }
  if style.has_tags {
    for _ in 0..@rng.between(1, 1 + length / 60) { ending.add(" {@tag(style)}") }
  }

  var text = "{@pick(style.words)}"
  var left = length - unicode.grapheme_count(text) - unicode.grapheme_count(ending)
  while left > 2 {
    piece = "{@separator(style)}{@pick(style.words)}"
    text.add(piece)
    left -= unicode.grapheme_count(piece)
  }

  text + ending
}

fn Writer.separator(edit self, style: Style) -> Text {
  if style.has_emoji and @rng.chance(0.04) { return " {@some_emoji()} " }
  if style.has_tags and @rng.chance(0.02) { return " {@tag(style)} " }
  if not @rng.chance(0.14) { return style.language.gap }

  @pick(match style.language {
    :japanese => ["、", "。", "！"]
    :thai => [" ", " ", " "]
    :hindi => [", ", "। ", "! "]
    :arabic => ["، ", ". ", "! "]
    else => [", ", ". ", "! "]
  })
}

fn Writer.some_emoji(edit self) -> Text {
  List
    .filled_by(1 + min(@rng.below(3), @rng.below(3)), _ => @rng.below(@emoji.size))
    .map(choice => @emoji[choice])
    .join("")
}

fn Writer.tag(edit self, style: Style) -> Text {
  if @rng.chance(0.7) { return @hashtag(style) }

  choice = @rng.below(@handles.size)
  "@{@handles[choice]}{@rng.below(100)}"
}

fn Writer.hashtag(edit self, style: Style) -> Text {
  words = @pick(style.words) + @pick(style.words)
  "#" + Text.from_chars(words.char_list().filter(is_letter_or_mark))
}

fn is_letter_or_mark(char: Char) -> Bool { unicode.category(char).label[0] is 'L' | 'M' | 'N' }

fn Writer.pick(edit self, choices: [Str]) -> Text { choices[@rng.below(choices.size)] }
