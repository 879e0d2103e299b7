import sim
import ./findings
import ./helpers { reading }

test "a fraction is added to the whole number before it" {
  expect reading(
    "{each("12½", "12 ½", "12 1/2", "12-1/2", "12 and 1/2", "12 & ½", "(12 1/2)")} rods"
  ) == "12.5 rods"
  expect reading("33 1/3 varas, 16⅔ feet") == "33.333333 varas; 16.666667 feet"
  expect reading("{each("the well", "we'll", "Lot 5,", "a stone", "one-half")} 1/2 mile")
    == "0.5 miles"
  expect reading("10ft 1/2 inch") == "10 feet; 0.5 inches"
}

test "all of a whole number is added to all of its fraction" (number: u32) {
  integer = 1 + (Int(number) >> Sim.below(32))
  (fraction, places) = sim.one_of([("1/2", "5"), ("11/16", "6875"), ("¾", "75")])
  for whole in ["{integer}", integer.with_commas()] {
    for joint in [" ", "\r\n", "-", " - ", " and ", " & ", "&"] {
      amount = whole + joint + fraction
      for written in [amount, amount.replace("0", "O").replace("1", "l")] {
        found = helpers.checked_scan("{written} feet").calls
        expect found.map(call => "{call.value}") == ["{integer}.{places} feet"]
      }
    }
  }
}

test "\"land\" isn't an l and then \"and\"" {
  expect reading(each("along said land 1/2 mile", "the road ,land 1/2 mile")) == "0.5 miles"
}

test "a whole number that has lost the space before its \"and\" isn't left behind" {
  expect reading("N 45° E lOand 1/2 rods") == "N 45°00'00\" E; unclear distance"
}

test "no whole number of two figures or more is left behind when it touches its \"and\"" {
  place = each("", "along the road ", "N 45° E ", "N.45°E.", "a distance of\n")
  var numbers: List<Text> = ["l,OOO", "twelve", "thousand", "|O", "l�"]
  for first in "1lI".chars {
    for rest in ["0", "O", "l", "OO", "Ol", "l5"] { numbers.push("{first}{rest}") }
  }

  for number in numbers {
    for rest in ["and 1/2", "AND\n¾", "and-l/4"] {
      found = helpers.checked_scan("{place}{number}{rest} rods")
      expect not found.calls.any(call => call.value is :distance(_)) and found.refusals.size == 1
    }
  }
}

test "a fraction is read by itself after any word that ends as one of ours does" {
  for letter in "abcdefghijklmnopqrstuvwxyzO".bytes {
    for ending in ["and", "AND", "of", "distance", "feet"] {
      is_and = letter == 'O' and ending.equals_no_case_ascii("and")
      expect reading(concat(["the ", [letter], ending, " 1/2 mile"]))
        == if is_and { "unclear distance" } else { "0.5 miles" }
    }
  }
}

test "a fraction isn't listed without the number in words before it" {
  expect reading(each("twelve and 1/2 rods", "one hundred and 50/100 feet")) == "unclear distance"
}

const ones = "one two three four five six seven eight nine"
const teens = "ten eleven twelve thirteen fourteen fifteen sixteen seventeen eighteen nineteen"
const tens = "twenty thirty forty fifty sixty seventy eighty ninety"

test "no number in words is left behind by its fraction" {
  place = each("", "N 45° E ", "N.45°E.", "to a stake,", "one hundred and ", "twenty-", "road—")
  for word in "{ones} {teens} {tens} hundred thousand".words() {
    for number in ["{word}", word.upper_ascii()] {
      for rest in [" 1/2", " and 50/100", "\n& ½", "-3/4", "½"] {
        found = helpers.checked_scan("{place}{number}{rest} rods")
        expect not found.calls.any(call => call.value is :distance(_)) and found.refusals.size == 1
      }
    }
  }
}

const fractions_in_words: List<Text> = [
  "a",
  "half",
  "a half",
  "one-half",
  "ONE HALF,",
  "three quarters",
  "two-\nthirds",
  "a quar-\n ter",
  "five tenths",
  "nine thirty-seconds",
  "twenty-five one hun-\r\ndredths",
  "four-\nteen thousandths",
]

test "whatever comes before an \"and\", the fraction after it is read whole or refused" {
  set_time_limit(120s)
  place = each("", "N 45° E ", "5 chains to ")
  joint = each(" and ", " AND\n", ", and ", "-and-", " & ", "&", " !and ", " Oand ", " and, ")
  before = findings.scan(place, :hand).calls.map(call => "{call.value}")
  for whole in ["12", "twelve (12)", "four-\nteen", "a dozen", "1S", "XII", "12 rcds", "a stake"] {
    for words in [""] + fractions_in_words.map(fraction => "{fraction} ") {
      for fraction in ["1/2", "(l/2)", "½"] {
        text = "{place}{whole}{joint}{words}{fraction} rods to it"
        found = helpers.checked_scan(text)
        expect found.calls.map(call => "{call.value}")
          == if found.refusals.is_empty() { before + ["12.5 rods"] } else { before }
        helpers.expect_same_in_pieces(text, found)
      }
    }
  }
}

test "a fraction is read after an \"and\" that follows a listed distance" {
  joint = each(" and ", ", and ", ". & ", ";\nAND ")
  for words in [""] + fractions_in_words.map(fraction => "{fraction} ") {
    expect reading("12 chains{joint}{words}(1/2) link") == "12 chains; 0.5 links"
    expect reading("1S2 feet{joint}{words}1/2 inch") == "unclear distance; unclear distance"
    expect reading("N 45° E{joint}{words}1/2 mile") == "N 45°00'00\" E; unclear distance"
  }
}

test "a fraction is refused after an \"and\" that's inside its brackets" {
  expect reading("({each("12 and a", "a dozen &")} 1/2) rods") == "unclear distance"
}

test "a fraction is read if there's no \"and\", or other words come between" {
  before = each("a ", "one-half (", "the island a ", "and the ", "and about ", "and by a ", "and; ")
  expect reading("{before}1/2 mile") == "0.5 miles"
  expect reading("a stake and {each("", "a ")}5 rods") == "5 rods"
}
