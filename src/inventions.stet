// Proposes believable names. They may already be taken, which is for src/names.stet to decide.
//
// A username is two words with a dot between them, and a label is two words run together. Neither
// is likely to turn up in ordinary text, so they can be picked out of a reply wherever they stand.
import random

// A label is one part of a domain, such as the "acme" of mail.acme.com.
pub type Kind = user | label

const first_names = words("""
  aaron abigail adrian aisha alan alma amara amelia andre anika anton arjun astrid beatriz bianca
  boris bruno caleb camille carlos carmen cedric chloe clara colin cora damian daria dario delia
  derek diana diego dmitri edgar edith elena elias elise emil enzo erin esther ethan farah felix
  fiona flora freya gavin gemma gideon greta hana harvey hassan hazel hector helga hugo ida imran
  ines ingrid irene isaac ivan jasper javier joanna jonas julian june kamala karim keiko kenji
  kiran lars laura leila leon lidia lionel lucia luther magda malik marco marta mateo maya milan
  miriam nadia naomi nestor nico nora olga omar oscar pablo paula petra priya quentin rafael ravi
  rhea rosa ruben sabine samir selma silas sofia stefan tamar tariq tessa theo uma vera victor
  wanda xavier yara yusuf zara
  """)

pub const longest_first_name: Int = first_names.map(name => name.size).max() else 0

const last_names = words("""
  abbott acosta adler akande alvarez archer ashby banerjee barlow becker bellamy bergstrom bianchi
  blake brandt calloway cardoso castillo chandra chavez conway costa crowley dalton delgado demir
  dietrich donovan dubois duarte eastman ellison eriksen farrow ferreira fischer fleming fontaine
  foster fuentes gallo garner gibbs goddard greer gupta haddad halvorsen harlow hayashi hendricks
  holt horvath ibarra ingram ishida iyer jansen jarvis jimenez kaplan keller kendall khoury
  kowalski kramer lambert larsen laurent lindqvist lombardi lowell maddox marino mehta mendes
  mercer molina moreau nakamura navarro nielsen nolan novak nowak okafor oliveira ortega osborne
  palmer pereira petrov prescott quinlan rahman ramsey reyes romano rossi rowland salazar sandoval
  sato schafer sinclair sorensen stanton suzuki takeda thorne torres underwood valdez vance varga
  vaughn vogel wagner walsh weber whitaker winslow yamada yates yilmaz zamora zeller zimmer
  """)

const label_starts = words("""
  acorn alder amber anvil arbor aspen basalt beacon birch bramble brisk cedar cinder clover cobalt
  comet coral cypress dune elder ember fable falcon fennel fern finch flint garnet ginger granite
  harbor heron indigo jade juniper kestrel lantern larch linden lumen maple marble meadow nimbus
  oaken onyx opal osprey otter pebble pewter quartz quill raven russet saffron sorrel spruce tansy
  thistle topaz umber willow wren
  """)

const label_ends = words("""
  arch bay bridge canal cargo circle cove craft crest data depot dock foods forge freight gate
  goods group guild harvest haven health labs lane line link logic loom mail mart media metrics
  mills path peak point port press ridge signal soft supply systems tech trade vale ware works
  """)

pub const shortest_label: Int = shortest(label_starts) + shortest(label_ends)

fn shortest(choices: [Text]) -> Int { choices.map(word => word.size).min() else 0 }

fn words(text: Str) -> List<Text> { text.words().map(word => "{word}") }

// Returns a name in lower case. Later attempts end in ever longer numbers, so names never run out.
pub fn invent(kind: Kind, edit rng: random.Rng, attempt: Size) -> List<u8> {
  name = match kind {
    :user => "{pick(first_names, edit rng)}.{pick(last_names, edit rng)}"
    :label => "{pick(label_starts, edit rng)}{pick(label_ends, edit rng)}"
  }

  concat([name, number(edit rng, attempt / 3)])
}

// Returns `stand_in` with other capitals, for an original that differs from a known one only in
// its capitals. The first attempt imitates the original.
pub fn recapitalize(
  stand_in: [u8],
  original: [u8],
  edit rng: random.Rng,
  attempt: Size,
) -> List<u8> {
  if attempt == 0 and original.upper_ascii() == original { return stand_in.upper_ascii() }

  var name = List<u8>()
  for at, byte in stand_in {
    is_capital = if attempt == 0 { at == 0 or stand_in[at - 1] == '.' } else { rng.below(2) == 1 }
    name.push(if is_capital { byte.upper_ascii() } else { byte })
  }

  // Capitals can run out too. The zero keeps this apart from the numbers that `invent` adds.
  if attempt >= 8 { name.extend("0{number(edit rng, attempt / 8)}") }
  name
}

fn pick(choices: [Text], edit rng: random.Rng) -> Str {
  from choices

  choices[rng.below(choices.size)]
}

// Returns that many digits, none of which is a zero.
fn number(edit rng: random.Rng, digits: Size) -> Text {
  var text = ""
  for _ in 0..digits { text.add_int(1 + rng.below(9)) }
  text
}
