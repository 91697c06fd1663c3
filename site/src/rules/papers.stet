// A tourist's papers, and the stamps that go on them.

// Each of the six windows gives one stamp, so a Stamp names its window too. They're in the order in
// which they stand along the wall.
pub table Stamp | title: Str {
  photo         | "Photo"
  health        | "Health"
  passport      | "Passport"
  customs       | "Customs"
  visa          | "Visa"
  exit          | "Exit"
}

// Whether papers must have `earlier` before they can be given `stamp`.
pub table depends_on(stamp: Stamp, earlier: Stamp) -> Bool {
  :passport | :photo            => true
  :customs  | :health           => true
  :visa     | :passport         => true
  :exit     | :customs or :visa => true
  _         | _                 => false
}

pub fn Stamp.needs(self) -> List<Stamp> { Stamp.all.filter(earlier => depends_on(self, earlier)) }

// Papers are with the tourist who owns them, or with one of your selves, which are counted from 0.
pub type Holder = owner | me(who: Int)

// Who has the papers is written here and nowhere else, so they can't have two holders, or none.
pub type Papers { pub holder: Holder, pub readonly stamps: List<Stamp> }
  // Every stamp came after all those that it depends on.
  claim every at in 0..@stamps.size {
    every earlier: Stamp {
      if depends_on(@stamps[at], earlier) { @stamps[..at].has(earlier) }
    }
  }

pub fn Papers.new() -> Papers { Papers { holder: :owner, stamps: [] } }

// A stamp that these papers would need before they could be given `stamp`.
pub fn Papers.missing_for(self, stamp: Stamp) -> Stamp? {
  claim if result is some(earlier) { depends_on(stamp, earlier) and not @stamps.has(earlier) }
  claim if result is none {
    every earlier: Stamp {
      if depends_on(stamp, earlier) { @stamps.has(earlier) }
    }
  }

  Stamp.all.first_where(earlier => depends_on(stamp, earlier) and not @stamps.has(earlier))
}

pub fn Papers.are_ready_for(self, stamp: Stamp) -> Bool {
  spec has_all_it_needs = every earlier: Stamp {
    if depends_on(stamp, earlier) { @stamps.has(earlier) }
  }

  claim result == (has_all_it_needs and not @stamps.has(stamp))

  not @stamps.has(stamp) and @missing_for(stamp) is none
}

// Adds the stamp if the papers are ready for it, and otherwise leaves them as they are.
pub fn Papers.submit(edit self, stamp: Stamp) {
  claim @holder == old @holder
  claim if old @are_ready_for(stamp) {
    @stamps == old @stamps + [stamp]
  } else {
    @stamps == old @stamps
  }

  if @are_ready_for(stamp) { @stamps.push(stamp) }
}
