// The words that no row may spell by accident. The leader's own entries and headings aren't judged.
import ./reading { contains, has_run, plain }
import ./word_list { Letters }

// A word also rules out any longer one that has it inside, so plurals needn't be listed.
const obscenities = """
  ANAL ANUS ARSE ASS BASTARD BOLLOCK BOOB BUGGER BUM CLIT COCK CRAP CUNT DICK DILDO FART FUCK INCEST
  ORGASM PENIS PISS PORN PRICK PUSSY RAPE RAPIST SEMEN SEX SHAG SHIT SLAG SLUT SPERM TIT TURD TWAT
  VAGINA VULVA WANK
  """

const slurs = """
  ABBO ABO BEANER BITCH CHINK COOLIE COON CRIPPLE DAGO DARKIE DARKY DYKE FAG GOOK GYPO GYPPO HOMO
  HONKY INJUN JAP KAFFIR KIKE KRAUT LESBO MIDGET MONG NEGRO NIGGA NIGGER PAKI PIKEY POOF QUEER
  RAGHEAD REDSKIN RETARD SAMBO SPASTIC SPAZ SPIC SQUAW TOWELHEAD TRANNY WETBACK WHORE WOG WOP YID
  """

const rude_words: List<Letters> =
  "{obscenities} {slurs}".words().map(word => plain(word.char_list()))

// No rude word's letters are side by side, from left to right, anywhere in the row.
pub spec fn is_clean(row: [Char]) -> Bool {
  every word in rude_words { not has_run(plain(row), word) }
}

pub fn is_rude(row: [Char]) -> Bool {
  claim result == not is_clean(row)

  letters = plain(row)
  rude_words.any(word => contains(letters, word))
}
