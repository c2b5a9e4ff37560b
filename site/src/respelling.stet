// Common lullaby words whose English spelling would be sung wrongly. Many use only the chart's
// letters, so no flag would catch them: "love" would come out as "lo-veh".
import ./spelling { Spelling, match_capital, read_spellings }

const entries = """
  a=u above=ubuv again=ugen all=awl alone=ulohn always=awlwayz angel=aynjul angels=aynjulz are=ar
  arms=armz around=urownd as=az asleep=usleep away=uway baby=baybee be=bee beautiful=byootiful
  beside=bisighd bird=berd birds=berdz black=blak blow=bloh blows=blohz blue=bloo boat=boht
  bough=bow breaks=brayks buy=bigh by=bigh bye=bigh call=kawl can=kan child=chighld close=klohz
  cloud=klowd clouds=klowdz cold=kohld come=kum comes=kumz cozy=kohzee cradle=kraydul cry=krigh
  daddy=dadee dear=deer diamond=dighmund do=doo don't=dohnt dream=dreem dreams=dreemz every=evree
  eyes=ighz face=fays fall=fawl father=fahdher fly=fligh from=frum gentle=jentul gently=jentlee
  give=giv glow=gloh go=goh goes=gohz golden=gohldun gone=gon gonna=gunu good=guud
  goodnight=guudnight grow=groh have=hav he=hee head=hed hear=heer heart=hart here=heer his=hiz
  hold=hohld home=hohm i=igh i'll=ighl i'm=ighm into=intoo is=iz know=noh lamb=lam lie=ligh
  like=lighk little=litul look=luuk love=luv loves=luvz low=loh lullaby=lulubigh make=mayk
  mama=mahmu me=mee mine=mighn mommy=momee more=mor mother=mudher mummy=mumee my=migh near=neer
  no=noh of=uv old=ohld one=wun only=ohnlee our=owr out=owt over=ohver papa=pahpu peace=pees
  please=pleez pretty=pritee quiet=kwighut rain=rayn rock=rok safe=sayf sail=sayl sea=see she=shee
  shine=shighn shines=shighnz sky=skigh sleepy=sleepee slow=sloh smile=smighl snow=snoh so=soh
  softly=softlee some=sum stars=starz sunshine=sunshighn take=tayk that=dhat the=dhu their=dhayr
  them=dhem then=dhen there=dhayr they=dhay this=dhis through=throo time=tighm tiny=tighnee
  tired=tigherd to=too tomorrow=tumoroh tonight=tunight twinkle=twingkul two=too wake=wayk
  warm=worm was=wuz watch=woch we=wee what=wut when=wen where=wayr while=wighl white=wight who=hoo
  wings=wingz with=widh wonder=wunder word=werd world=werld you=yoo you're=yor your=yor
  """

const dictionary = read_entries()

fn read_entries() -> Map<Text, Text> {
  var words = Map<Text, Text>()
  for entry in entries.words() {
    (english, respelled) = entry.cut('=')
    words[english] = respelled else panic("{entry} has no respelling")
  }

  words
}

fn chart_spelling_of(word: Str) -> Text? {
  english = word.lower_ascii().replace("’", "'").replace("‘", "'")

  // It needs no change, but has to be known for "hush-a-bye" to be respelled.
  if english == "hush" { return word }
  match_capital(try dictionary.get(english), word)
}

// A word or a part of one, and the punctuation that follows it.
data Piece { letters: Text, following: Text }

fn text_of(run: [Spelling]) -> Text { run.map(it => it.text).join("") }

// Cuts a text at each run of punctuation, unless that `joins` the letters on its two sides.
fn pieces(text: Str, joins: fn([Spelling]) -> Bool) -> List<Piece> {
  spellings = read_spellings(text)
  runs = spellings.chunks_by(it => it.is_punctuation())
  var found = List<Piece>(), letters = ""
  for at, run in runs {
    is_between_letters = 0 < at < runs.size - 1
    if run[0].is_punctuation() and not (is_between_letters and joins(run)) {
      found.push(Piece { letters: replace(edit letters, ""), following: text_of(run) })
    } else {
      letters += text_of(run)
    }
  }

  found + [Piece { letters, following: "" }]
}

fn is_apostrophe(run: [Spelling]) -> Bool { run.all(it => it.text is "'" | "’" | "‘") }

// A hyphen may have quotes beside it, as in "rock-'n'-roll". Two in a row are a long dash.
fn is_hyphen(run: [Spelling]) -> Bool {
  if run.any(it => it.meaning == :gap and it.text != "-") { return false }
  typed = text_of(run)
  typed.has('-') and not typed.contains("--")
}

fn words_of(text: Str) -> List<Piece> { pieces(text, it => is_apostrophe(it) or is_hyphen(it)) }

fn respell_word(word: Str) -> Text {
  chart_spelling_of(word.replace("-", "")) else respell_parts(word) else word
}

// Unless every part is known, one that looks like a word may be just a syllable, as in "be-ter".
fn respell_parts(word: Str) -> Text? {
  if not word.has('-') { return none }
  var respelled = ""
  for part in pieces(word, is_apostrophe) {
    respelled += try chart_spelling_of(part.letters)
    respelled += part.following
  }

  respelled
}

// Each word that could be respelled, with its new spelling.
pub fn suggestions(text: Str) -> List<(Text, Text)> {
  var found = Set<(Text, Text)>()
  for word in words_of(text.lower_ascii()) {
    respelled = respell_word(word.letters)
    if respelled != word.letters { found.add((word.letters, respelled)) }
  }

  found.into_list()
}

pub fn respell(text: Str) -> Text {
  words_of(text).map(it => respell_word(it.letters) + it.following).join("")
}
