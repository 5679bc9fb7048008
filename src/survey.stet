// Merges the cuts that share a setting into one test.
import ./cuts { Cut, Outcome }
import ./plane { Setting }

// What's known about one setting. It's erratic if it both passed and failed.
pub data Test { setting: Setting, outcome: Outcome, is_erratic: Bool = false }

pub fn Test.is_clean(self) -> Bool { @outcome == :clean }

// A burr can be ground off, a burned part is scrap, and an unfinished cut can also wreck the sheet.
table severity(outcome: Outcome) -> Int {
  :clean      => 0
  :burred     => 1
  :burned     => 2
  :unfinished => 3
}

fn Test.repeated(self, outcome: Outcome) -> Test {
  Test {
    setting: @setting,
    outcome: if severity(outcome) > severity(@outcome) { outcome } else { @outcome },
    is_erratic: @is_erratic or @is_clean() != (outcome == :clean),
  }
}

// Returns one test for each setting, with the worst outcome that it had. They're sorted by speed
// and then by power, so nothing later depends on the order of the rows.
pub fn merge(cuts: [Cut]) -> List<Test> {
  // No cut is lost, and no test is made up.
  claim every cut in cuts {
    any test in result { test.setting == cut.setting }
  }

  claim every test in result {
    any cut in cuts { cut.setting == test.setting and cut.outcome == test.outcome }
  }

  // One failure is enough to make a setting count as failed.
  claim every test in result {
    every cut in cuts {
      if cut.setting == test.setting and cut.outcome != :clean { test.outcome != :clean }
    }
  }

  // The worst outcome is the one that's kept, and passing as well makes a failed setting erratic.
  claim every test in result {
    every cut in cuts {
      if cut.setting == test.setting { severity(cut.outcome) <= severity(test.outcome) }
    }
  }

  claim every test in result {
    test.is_erratic == (test.outcome != :clean and has_passed(cuts, test.setting))
  }

  claim result.strictly_sorted(comes_before)

  var by_setting = Map<Setting, Test>()
  for done, cut in cuts {
    invariant every setting, test in by_setting { test.setting == setting }
    invariant every setting, test in by_setting {
      cuts[..done].has(Cut { setting, outcome: test.outcome })
    }

    invariant every seen in cuts[..done] {
      by_setting.get(seen.setting) is some(test)
        and severity(seen.outcome) <= severity(test.outcome)
    }

    invariant every setting, test in by_setting {
      test.is_erratic == (test.outcome != :clean and has_passed(cuts[..done], setting))
    }

    by_setting[cut.setting] = if by_setting.get(cut.setting) is some(earlier) {
      earlier.repeated(cut.outcome)
    } else {
      Test { setting: cut.setting, outcome: cut.outcome }
    }
  }

  by_setting.values().sorted_by(test => (test.setting.speed, test.setting.power))
}

// The tests as they would be if these untested settings were cut, and came out clean.
pub fn with_clean(tests: [Test], settings: [Setting]) -> List<Test> {
  added = settings.map(setting => Test { setting, outcome: :clean })
  (tests + added).sorted_by(test => (test.setting.speed, test.setting.power))
}

spec fn has_passed(cuts: [Cut], setting: Setting) -> Bool {
  cuts.has(Cut { setting, outcome: :clean })
}

spec fn comes_before(a: Test, b: Test) -> Bool {
  a.setting.speed < b.setting.speed
    or (a.setting.speed == b.setting.speed and a.setting.power < b.setting.power)
}

// Neither reordering the rows nor repeating one changes the tests.
pub proof fn same_rows_merge_alike(a: [Cut], b: [Cut]) {
  require every cut in a { b.has(cut) }
  require every cut in b { a.has(cut) }
  claim merge(a) == merge(b)

  // Each list has all of the other's tests, and both are sorted.
  has_the_same_tests(b, a)
  has_the_same_tests(a, b)  // And the other way around.
  same_members_sorted(merge(a), merge(b), comes_before)
}

proof fn has_the_same_tests(a: [Cut], b: [Cut]) {
  require every cut in a { b.has(cut) }
  require every cut in b { a.has(cut) }
  claim every test in merge(a) { merge(b).has(test) }
}

// Adding tests as clean is the same as merging a log that has them too, among its rows anywhere.
pub proof fn with_clean_is_a_merge(log: [Cut], settings: [Setting], later: [Cut]) {
  require is_logged_clean(log, settings, later)
  require every i, next in settings {
    log.all(cut => cut.setting != next) and settings[..i].all(earlier => earlier != next)
  }

  require with_clean(merge(log), settings) returns _, merge(later) returns _
  claim with_clean(merge(log), settings) == merge(later)

  (added, merged) = (with_clean(merge(log), settings), merge(later))
  prove every test in added { merged.has(test) }
  prove every test in merged { added.has(test) }
  same_members_sorted(added, merged, comes_before)
}

// The later log has the earlier one's rows, a clean cut at each of these settings, and no others.
pub spec fn is_logged_clean(log: [Cut], settings: [Setting], later: [Cut]) -> Bool {
  log.all(cut => later.has(cut))
    and settings.all(setting => later.has(Cut { setting, outcome: :clean }))
    and later.all(cut => log.has(cut) or (cut.outcome == :clean and settings.has(cut.setting)))
}
