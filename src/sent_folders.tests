const pipe = StatusFile.not_ordinary(io.Error { path: "edition-status.txt", reason: :not_file })

// The edition by its name, by its status, and in place.
fn editions(name: Str, status: StatusFile) -> (Int?, Int?, Int?) {
  entry = Entry { name, status }
  (entry.edition_by_name(), entry.edition_by_status(), entry.edition_in_place())
}

test editions {
  "sent-2", :says(:fixed(2))   => (2, 2, 2)
  "sent-2", :absent            => (2, none, 2)
  "sent-2", pipe               => (2, none, 2)
  "sent-2", :says(:fixed(1))   => (2, 1, none)
  "sent-2", :says(:unsent(2))  => (2, none, none)
  "sent-2", :says(:unsent(1))  => (none, none, none)
  "sent-02", :says(:fixed(2))  => (2, 2, none)
  "sent-02", :says(:unsent(2)) => (none, none, none)
  "posted", :says(:fixed(2))   => (none, 2, none)
  "sent-2 posted", :absent     => (none, none, none)
}

fn may_be_renamed(name: Str, status: StatusFile) -> Bool { Entry { name, status }.may_be_renamed() }

test may_be_renamed {
  "sent-2 posted", :absent           => true
  "sent-2 posted", pipe              => true
  "sent-2 posted", :says(:unsent(2)) => false
  "sent-2", :absent                  => false
  "posted", :absent                  => false
}

test "a status that isn't an ordinary file casts doubt on any folder but draft/" {
  expect Entry { name: each("posted", "sent-1"), status: pipe }.doubt() is not none
  expect Entry { name: "draft", status: pipe }.doubt() is none
  expect Entry { name: "posted", status: :absent }.doubt() is none
}
