import ./samples { small_day }

test "a draft of a chore gives the same chore back" {
  for chore in small_day.chores { expect ChoreDraft.of(chore).to_chore() == chore }
}

test "so does a draft of any chore, with its name trimmed" (chore: Chore) {
  named = Chore { ..chore, name: "Sync" }
  expect ChoreDraft { ..ChoreDraft.of(chore), name: " Sync " }.to_chore() == named
}
