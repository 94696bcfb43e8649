// Saved work and shared addresses know a town only by its name, so a name has to keep its puzzle.
// If a test here fails, mend the code and not the list. A new town gets a new name and a new row.
import test_tabs { css, open_blank_tab, open_tab }
import ./atlas { all_places, place_named }
import ./playing { put, shown_tolls, text_of }
import ./town { Bridge }

// Each town's walk, by the initials of its islands. A small letter is a smudged island.
const published: List<(Text, Text)> = [
  ("Pennyford", "DEABEFCB"),
  ("Grumblewick", "CEDABCFE"),
  ("Muddlemere", "CBEFCEAD"),
  ("Drizzlebury", "EDABCFBE"),
  ("Blistermouth", "BFCBADEF"),
  ("Tithemarsh", "CBFEBADE"),
  ("Groatbridge", "EFCBADBF"),
  ("Pinchford", "EBADBCFE"),
  ("Wearywick", "FEBCEDAB"),
  ("Fleecemere", "ABCFEDAE"),
  ("Dolebury", "FCBADEFB"),
  ("Trudgemouth", "DEFCBEAD"),
  ("Farthingmarsh", "CFIHEBCEDGHDAB"),
  ("Pennybridge", "CFIEFBADGHEBDE"),
  ("Grumbleford", "EGHIFEBCFBADEA"),
  ("Muddlewick", "ADEGHEBCFHIFEA"),
  ("Drizzlemere", "GHDBECFIHEDABC"),
  ("Blisterbury", "GEDABFIHGDBEFC"),
  ("Tithemouth", "ABCFIEDHGDBEHI"),
  ("Groatmarsh", "CBADEBFIHGDHFC"),
  ("Pinchbridge", "HIEFCBADGEDBFI"),
  ("Wearyford", "BAEDHIFCEFHGDA"),
  ("Fleecewick", "HGEIFBDABCFEDG"),
  ("Dolemere", "EHFBADGHIFCBDE"),
  ("Trudgebury", "IFGKJFBCDHGLHCGJIEABE"),
  ("Farthingmouth", "DCBAEFJIEBFGHKLHCGKJE"),
  ("Pennymarsh", "GKLHCDHKJFIEABGFEBCGJ"),
  ("Grumblebridge", "DHLKJEFBCGBAEIJFKGHCD"),
  ("Muddleford", "HGJEAFBCGKLHDCHKJIEFC"),
  ("Drizzlewick", "BFCHLKJFAEJIEFGHDCGKH"),
  ("Blistermere", "FEBCGJKLHCDHKGBAEIJFI"),
  ("Tithebury", "FGHLKJIEBCDHCGKFJEABF"),
  ("Groatmouth", "GFBCDHGKFEABEIJKLHCFJ"),
  ("Pinchmarsh", "FJKLHDCGFEBCHKGBAEJIE"),
  ("Wearybridge", "HDCBFJKLHGCHKGFIJGBAE"),
  ("Fleeceford", "FEIJFBAEJKGLHDCGHCBGF"),
  ("Dolewick", "MNIFEBGCHDCBAEIJOPLKGHLGJKONJ"),
  ("Trudgemere", "FABGHCDHLPOKNMIEFJIFBCGJNOLKH"),
  ("Farthingbury", "PKLHGCBEIMNOKJFBAEFINJGDHKGFC"),
  ("Pennymouth", "GKLPONMJFBAEIJNKHDCHLOKFCBEFG"),
  ("Grumblemarsh", "MNOKLHDCGFIEBAEFBCHGJIMJNKPLG"),
  ("Muddlebridge", "JIMNOLHGJFCBEABFGDCGKLPOKNIEF"),
  ("Drizzleford", "CBFCHLONMIEABEJINJKLPOKFGHDCG"),
  ("Blisterwick", "AEIJNOPLHDCGFKHCBFJKLOJMIFEBA"),
  ("Tithemere", "KLPONJFBCGKOLHDGFEABGHKJMIJEI"),
  ("Groatbury", "HKLOJFGHDCBEIMNOPLHCFBAEJINJK"),
  ("Pinchmouth", "JOPLGHDCBAEIMNJKFEBFGCHLKONIF"),
  ("Wearymarsh", "JKLGHCGFBAEINJOPLHDCBEFKONMIJ"),
  ("Fleecebridge", "PKGCDHCBAEIMNOKLHGJFBEJNIJOPLGF"),
  ("Doleford", "OJNMIEFGLHDCBAEBFKLPKJFINOKGHCG"),
  ("Trudgewick", "NKLOPLHDCGFJNMIEABFEBCHGKONIJKH"),
  ("Farthingmere", "BCDHLPOJIMNJFEABFGKONIEJKLGCHGB"),
  ("Pennybury", "BGLPONMIFJKOLKNJIEABCDHGFBEFKGC"),
  ("Grumblemouth", "PONMIFBEABCDHGCHLKJFGLPKOJINJGK"),
  ("Muddlemarsh", "PKOJNMIEFCDHGLHCBAEBFJKLPONIJGC"),
  ("Drizzlebridge", "EABCDHLKJOPLGBFEIMNJINOKGCHGFJE"),
  ("Blisterford", "FGKNMIJKOPLHKLONIEABCDHGJFBEFCH"),
  ("Tithewick", "PKLHDCBFAEIMNIJNOKGFJOPLGHCFEJK"),
  ("Groatmere", "BFJINOLKGFEABGCDHLPOKJNMIEBCHGJ"),
  ("Pinchbury", "KGFBAEIMNOPLHDCBEFJINJOKLGCHGJK"),
  ("Wearymouth", "ghEFIhDaEBcFBa"),
  ("Fleecemarsh", "gheDABcfiegDBf"),
  ("Dolebridge", "IfbadeHGdHIefC"),
  ("Trudgeford", "fihdBcEBAdGhEf"),
  ("Farthingwick", "adeFieBCFBaegh"),
  ("Pennymere", "DgEDabcFhIFEhg"),
  ("Grumblebury", "fEifCBDghEDaBE"),
  ("Muddlemouth", "gDaBEfCBDhIfhg"),
  ("Drizzlemarsh", "bdEfCbAdHIfHgd"),
  ("Blisterbridge", "behGdAbcFIhFed"),
  ("Titheford", "hgDbADhfIhEbCf"),
  ("Groatwick", "eBaDhGDeCfIhfe"),
  ("Pinchmere", "fKJiEaBfgLHdCBEJfCgKL"),
  ("Wearybury", "JKlgFJIEBcHdcgKFEaBFc"),
  ("Fleecemouth", "IJkLhGCdhkGFEIFbaEbCF"),
  ("Dolemarsh", "beIjFGhlKjeAbCDhCGKFb"),
  ("Trudgebridge", "dhkGdCFeAbCGJIeJkLhGF"),
  ("Farthingford", "DGcDHlkGHkjfbEIjEAbcf"),
  ("Pennywick", "EaBfjIEjKGCdHGfKlHCBG"),
  ("Grumblemere", "aBFGCHlKjFKGHdCBeIjea"),
  ("Muddlebury", "jiEbAEfCGKlHKjGfbCDGH"),
  ("Drizzlemouth", "JieFcBeABFJGkhDGhlkJe"),
  ("Blistermarsh", "LkJiEAbCdHgLHCFJEbFgk"),
  ("Tithebridge", "cBFJkGJIeaBeFGdHLkHGc"),
]

fn stops_of(walk: Str) -> List<Int> { walk.bytes.upper_ascii().map(initial => Int(initial - 'A')) }

// Each bridge with its toll, in the order that saved work has them.
fn crossings(stops: [Int]) -> List<(Bridge, Int)> {
  walked = List.filled_by(stops.size - 1, index => {
    (from, to) = (stops[index], stops[index + 1])
    (Bridge { a: min(from, to), b: max(from, to) }, index + 1)
  })

  walked.sorted_by(((bridge, _)) => (bridge.a, bridge.b))
}

fn ledgers(walk: Str) -> List<Int?> {
  stops = stops_of(walk)
  List<Int?>.filled_by(Set.of(stops).size, island => {
    if walk.has('a' + u8(island)) { return none }
    crossings(stops).sum(((bridge, toll)) => if bridge.touches(island) { toll } else { 0 })
  })
}

expect all_places().map(place => place.name()) == published.map(((name, _)) => name)

test "each name leads to the puzzle that it was published with" {
  set_time_limit(120s)
  (name, walk) = published[each(0..published.size)]
  puzzle = (place_named(name) else panic("{name} has gone")).puzzle()
  stops = stops_of(walk)
  expect puzzle.stops == stops and puzzle.town.totals == ledgers(walk)
  expect puzzle.town.bridges == crossings(stops).map(((bridge, _)) => bridge)
  expect puzzle.answer.tolls == crossings(stops).map(((_, toll)) => some(toll))
}

// The page makes its towns in JavaScript, which the test above doesn't run.
test "each address opens the puzzle that it was published with" with test_tabs {
  set_time_limit(120s)
  (name, walk) = published[each(0..published.size)]
  tab = open_tab("/?town={name.lower_ascii()}")
  expect text_of(tab, "#place").starts_with("{name} · ")
  expect tab.texts(css(".island .total"))
    == ledgers(walk).filter_map(total => total.map(coins => "{coins}"))
}

test "work that the first release saved comes back on the same bridges" with test_tabs {
  tab = open_blank_tab()
  saved = `{"towns":{"Blistermouth":{"tolls":[null,5,null,1,null,null,null],`
    + `"notes":[[4,6],[],[],[],[],[],[]],"hints_bought":2,"was_solved":false,"has_star":false}},`
    + `"last_town":"Blistermouth"}`
  tab.store(:local, "progress", saved)
  tab.visit("/")
  expect text_of(tab, "#place") == "Blistermouth · Hamlet 5"
  expect tab.is_visible("Alder–Dock bridge, toll 5") and tab.is_visible("Brine–Fen bridge, toll 1")
  expect tab.is_visible("Alder–Brine bridge, maybe 4 or 6")
  expect text_of(tab, "#debt") == "You owe 3 coins"
}

test "the first release's stars and other towns outlast a new save" with test_tabs {
  tab = open_blank_tab()
  saved = `{"towns":{"Pennyford":{"tolls":[3,null,null,null,null,null,null]},`
    + `"Grumblewick":{"was_solved":true,"has_star":true}},"last_town":"Pennyford"}`
  tab.store(:local, "progress", saved)
  tab.visit("/")
  put(tab, 1, 2)
  tab.reload()
  expect shown_tolls(tab) == [3, 2, 0, 0, 0, 0, 0]
  tab.click("Towns")
  expect tab.is_visible("Hamlet 2, Grumblewick, solved with no hints")

  // A rollback still finds what it saved.
  expect tab.stored(:local, "progress") == saved
}
