test "a week's list is found despite the damage round it" {
  week = each(
    `{"draft":[1,2],"kept":[{"sent":[9,]}]}`,
    `{"draft" [1,2],"kept":[]}`,
    `{"draft":[1,2],x"kept":[]}`,
    `{"draft":[1,2],]"kept":[]}`,
    `{"draft":[1,2]}],[`,
    `{"draft":[1,2]`,
  )

  expect list_in(week, "draft")?.trim() == "[1,2]"
}

test "a damaged list isn't passed off as a shorter one" {
  expect list_in(`{"draft":[1],2],"kept":[]}`, "draft") == "[1],2]"
  expect list_in(`{"draft":[1,2`, "draft") is none
}

test "a week that runs on doesn't take the next telling's list, even if that name is damaged" {
  next = each(`"tortoise"`, `tortoise"`, `{"weaverbird":"008-008"}`, `{"weaverbird":"008-009"}`)
  week = `{"posted":[[0]]],[` + next + `,{"draft":[5]}`
  expect list_in(week, "draft") == "[5]" and played_lists_in(week) is none
}
