// The season that a first visit shows. The club and its sailors are made up.
import time
import ./club { Berths, Fleet, Settings }
import ./season { Sailor, Season }
import ./shorthand { id, sail }

// In shorthand these are A to T. Seven start in Gold, seven in Silver and six in Bronze.
const sailors: [(Str, Str)] = [
  ("Astrid Nygaard", "US 4417"),
  ("Bud Kowalski", "US 5120"),
  ("Carmen Ruiz", "US 5388"),
  ("Dale Schroeder", "US 2906"),
  ("Elsa Lindqvist", "US 4862"),
  ("Fritz Baumann", "US 3350"),
  ("Greta Halvorsen", "US 5074"),
  ("Hank Dombrowski", "US 1783"),
  ("Ingrid Maki", "US 4591"),
  ("Jun Watanabe", "US 5503"),
  ("Kit Delacroix", "US 3927"),
  ("Lars Engstrom", "US 2248"),
  ("Mai Xiong", "US 5631"),
  ("Nate Okafor", "US 4106"),
  ("Otto Pruitt", "US 1459"),
  ("Priya Raman", "US 5712"),
  ("Quinn Gallagher", "US 3674"),
  ("Rosa Novak", "US 4935"),
  ("Sven Tollefson", "US 5790"),
  ("Tess Whitaker", "US 2815"),
]

pub const sample: Season = build()

fn build() -> Season {
  settings = Settings { berths: Berths { gold: 7, silver: 7, bronze: 8 } }
  var built =
    Season("Four Winds Ice Yacht Club", day("2026-12-05"), "Lake Puckaway", settings: settings)
  for at, (name, number) in sailors {
    built.add_sailor(Sailor { name, sail: number }, Fleet.all[at / 7])
  }

  sail(edit built, "AEBDCFG JIHKLNM POSTRQ")
  sail(edit built, "ACBEDFG IKHJMLN OPTRSQ")
  sail(edit built, "ACFBEDG- JHLNKIM POTSRQ")
  sail(edit built, "BADECFG JKHILMN POQSRT")
  sail(edit built, "BCAEFGD HKJNMLI PSORQT")

  built.open_weekend(day("2026-12-12"), "Lake Kegonsa")
  sail(edit built, "AEJFBCGNDHKMISPROQT")
  sail(edit built, "CBEGHAPMJFINKDOSRQT")
  sail(edit built, "ABGECFJPKDRHIMNQSTO")
  sail(edit built, "ACJH!BPGFEIMKQNSTDOR")

  built.open_weekend(day("2026-12-19"), "Green Lake")
  sail(edit built, "ACBJPHFEMIDSKGNROTQ")
  sail(edit built, "CBAEGFJDPMIHOSKTNQR")
  sail(edit built, "JBCAHPEIFGDSKMNQORT")
  sail(edit built, "BPCAHFEGIJSDKMNOQTR")
  built.record(2, 0, id('F'), :protest("Didn't give Dale room at the leeward mark"))

  built.open_weekend(day("2027-01-02"), "Lake Mendota")
  sail(edit built, "APBEFJCGDSHLKIMQORNT")
  sail(edit built, "PBAGHICEJSFLDNROKMT Q*")
  sail(edit built, "BAPJHCF- EGSD")
  built
}

fn day(text: Str) -> time.Date {
  time.Date.parse(text) else panic("the example has a bad date")
}

test "the example is in the middle of its fourth weekend" {
  expect sample.weekends.map(weekend => weekend.races.size) == [5, 4, 4, 3]
  expect Fleet.all.map(fleet => sample.latest().races[2].lines_in(fleet).size) == [7, 4, 0]
}
