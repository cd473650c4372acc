import ./fixtures { company_json, test_company }

const example: [u8] = embed "../example/company.json"

// Returns what's wrong with the test company's file once `part` of it has been replaced.
fn mistake_with(part: Str, replacement: Str) -> Text {
  _ = Company.parse(company_json.replace(part, replacement)) catch e { return e.message }
  "nothing"
}

test "the example company can be read" {
  company = Company.parse(example)
  expect company.rules.size == 4 and company.studios.size == 3 and company.dancers.size == 10
  expect company.rules[1]
    == :rest(rules.RestRule { name: "Meal break", limit_minutes: 180, break_minutes: 60 })
}

test "a walk takes its own time in either direction, or else the usual time" {
  company = test_company()
  expect company.minutes_between("South", "Stage") == 6
  expect company.minutes_between("Stage", "South") == 6
  expect company.minutes_between("North", "Stage") == 2
  expect company.minutes_between("Stage", "Stage") == 0
}

test "names can't be blank or repeated" {
  expect mistake_with(`"Ben"`, `" ana"`) == "the dancer  ana is listed twice"
  expect mistake_with(`"North"`, `" "`) == "a studio has no name"
  expect mistake_with(`"Meal"`, `"Five"`) == "the rule Five is listed twice"
}

test "walks and understudies have to name what the company has" {
  expect mistake_with(`["South", "Stage"]`, `["South", "Roof"]`)
    == "the walk between South and Roof doesn't join two studios"
  expect mistake_with(`6 }]`, `6 }, { "between": ["Stage", "South"], "minutes": 1 }]`)
    == "the walk between South and Stage is listed twice"
  expect mistake_with(`"Dev"]`, `"Zoe"]`) == "Ana's understudy Zoe isn't another dancer"
  expect mistake_with(`"Dev"]`, `"Ana"]`) == "Ana's understudy Ana isn't another dancer"
}

test "a number that's out of range is refused by its name" {
  expect mistake_with("55", each("0", "-5", "1441", "5.5")).contains("rules[0].limit_minutes")
}

test "a misspelled or missing field is refused" {
  expect mistake_with(`"walks"`, `"wakls"`).contains("wakls")
  expect mistake_with(`"walk_minutes": 2,`, "").contains("walk_minutes")
  expect mistake_with(`, "break_minutes": 60`, "").contains("break_minutes")
}

test "a name in a cast stands for a dancer, or for a group's dancers" {
  company = Company.parse(example)
  expect company.dancers_called("Ana Reyes") == ["Ana Reyes"]
  expect company.dancers_called("Corps") is some(corps) and corps.size == 6
  expect company.dancers_called("Crops") is none
}

fn mistake_in_groups(groups: Str) -> Text {
  mistake_with(`"walks":`, `"groups": [` + groups + `], "walks":`)
}

test "a group has a name of its own, and lists only dancers" {
  pair = `{ "name": "Pair", "dancers": ["Ana", "Ben", "Ana"] }`
  expect mistake_in_groups(pair) == "nothing"
  expect mistake_in_groups("{pair}, {pair}") == "the group Pair is listed twice"
  expect mistake_in_groups(pair.replace("Pair", "dev")) == "the group dev is named like a dancer"
  expect mistake_in_groups(pair.replace("Ben", "Zoe"))
    == "the group Pair has Zoe, who isn't a dancer"
}
