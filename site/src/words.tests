import ./rules/helpers { at }

test "a move's side effects are noted only when they happen" {
  expect side_effects(at("=w =s ="), 3) == ["It landed beside a shadow, and gave it company."]
  expect side_effects(at("=s ~w ="), 2) == ["It took step 2 out of a shadow's way."]
  expect side_effects(at("=ww =s ="), 3) == ["It left another sleepwalker with less company."]
  expect side_effects(at("~w = =s"), 3).is_empty()
  expect side_effects(at("=s =w"), 1).is_empty()
}
