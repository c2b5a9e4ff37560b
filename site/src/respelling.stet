// Common lullaby words whose English spelling would be sung wrongly. Many use only the chart's
// letters, so no flag would catch them: "love" would come out as "lo-veh".
import ./spelling { Spelling, match_capital, read_spellings }

const entries = """
  a=u above=ubuv again=ugen all=awl alone=ulohn always=awlwayz angel=aynjul angels=aynjulz are=ar
  arms=armz around=urownd as=az asleep=usleep away=uway baby=baybee be=bee beautiful=byootiful
  beside=bisighd bird=berd birds=berdz black=blak blow=bloh blows=blohz blue=bloo boat=boht
  bough=bow breaks=brayks buy=bigh by=bigh bye=bigh call=kawl can=kan child=chighld close=klohz
  cloud=klowd clouds=klowdz cold=kohld come=kum comes=kumz cozy=kohzee cradle=kraydul cry=krigh
  daddy=dadee dear=deer diamond=dighmund do=doo don't=dohnt dream=dreem dreams=dreemz every=evree
  eyes=ighz face=fays fall=fawl father=fahdher fly=fligh from=frum gentle=jentul gently=jentlee
  give=giv glow=gloh go=goh goes=gohz golden=gohldun gone=gon gonna=gunu good=guud
  goodnight=guudnight grow=groh have=hav he=hee head=hed hear=heer heart=hart here=heer his=hiz
  hold=hohld home=hohm i=igh i'll=ighl i'm=ighm into=intoo is=iz know=noh lamb=lam lie=ligh
  like=lighk little=litul look=luuk love=luv loves=luvz low=loh lullaby=lulubigh make=mayk
  mama=mahmu me=mee mine=mighn mommy=momee more=mor mother=mudher mummy=mumee my=migh near=neer
  no=noh of=uv old=ohld one=wun only=ohnlee our=owr out=owt over=ohver papa=pahpu peace=pees
  please=pleez pretty=pritee quiet=kwighut rain=rayn rock=rok safe=sayf sail=sayl sea=see she=shee
  shine=shighn shines=shighnz sky=skigh sleepy=sleepee slow=sloh smile=smighl snow=snoh so=soh
  softly=softlee some=sum stars=starz sunshine=sunshighn take=tayk that=dhat the=dhu their=dhayr
  them=dhem then=dhen there=dhayr they=dhay this=dhis through=throo time=tighm tiny=tighnee
  tired=tigherd to=too tomorrow=tumoroh tonight=tunight twinkle=twingkul two=too wake=wayk
  warm=worm was=wuz watch=woch we=wee what=wut when=wen where=wayr while=wighl white=wight who=hoo
  wings=wingz with=widh wonder=wunder word=werd world=werld you=yoo you're=yor your=yor
  """

const dictionary = read_entries()

fn read_entries() -> Map<Text, Text> {
  var words = Map<Text, Text>()
  for entry in entries.words() {
    (english, respelled) = entry.cut('=')
    words[english] = respelled else panic("{entry} has no respelling")
  }

  words
}

fn chart_spelling_of(word: Str) -> Text? {
  match_capital(try dictionary.get(word.lower_ascii().replace("’", "'")), word)
}

fn is_apostrophe(punctuation: [Spelling]) -> Bool { punctuation.all(it => it.text is "'" | "’") }

// The words of a text, and what lies between them, in order.
fn pieces(text: Str) -> List<Text> {
  spellings = read_spellings(text)
  runs = spellings.chunks_by(it => it.is_punctuation())
  var found = List<Text>(), word = ""
  for at, run in runs {
    typed = run.map(it => it.text).join("")
    is_between_letters = 0 < at < runs.size - 1
    if run[0].is_punctuation() and not (is_between_letters and is_apostrophe(run)) {
      found += [replace(edit word, ""), typed]
    } else {
      word += typed
    }
  }

  found + [word]
}

// Each word that could be respelled, with its new spelling.
pub fn suggestions(text: Str) -> List<(Text, Text)> {
  var found = List<(Text, Text)>()
  for word in pieces(text.lower_ascii()) {
    suggestion = (word, chart_spelling_of(word) else continue)
    if not found.has(suggestion) { found.push(suggestion) }
  }

  found
}

pub fn respell(text: Str) -> Text {
  pieces(text).map(it => chart_spelling_of(it) else it).join("")
}
