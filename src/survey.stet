// Merges the cuts that share a setting into one test.
import ./cuts { Cut, Outcome }
import ./plane { Setting }

// What's known about one setting. It's erratic if it both passed and failed.
pub data Test { setting: Setting, outcome: Outcome, is_erratic: Bool = false }

pub fn Test.is_clean(self) -> Bool { @outcome == :clean }

// A burr can be ground off, a burned part is scrap, and an unfinished cut can also wreck the sheet.
table severity(outcome: Outcome) -> Int {
  :clean      => 0
  :burred     => 1
  :burned     => 2
  :unfinished => 3
}

fn Test.repeated(self, outcome: Outcome) -> Test {
  Test {
    setting: @setting,
    outcome: if severity(outcome) > severity(@outcome) { outcome } else { @outcome },
    is_erratic: @is_erratic or @is_clean() != (outcome == :clean),
  }
}

// Returns one test for each setting, with the worst outcome that it had. They're sorted by speed
// and then by power, so nothing later depends on the order of the rows.
pub fn merge(cuts: [Cut]) -> List<Test> {
  // No cut is lost, and no test is made up.
  claim every cut in cuts {
    any test in result { test.setting == cut.setting }
  }

  claim every test in result {
    any cut in cuts { cut.setting == test.setting and cut.outcome == test.outcome }
  }

  // One failure is enough to make a setting count as failed.
  claim every test in result {
    every cut in cuts {
      if cut.setting == test.setting and cut.outcome != :clean { test.outcome != :clean }
    }
  }

  var by_setting = Map<Setting, Test>()
  for done, cut in cuts {
    invariant every setting, test in by_setting { test.setting == setting }
    invariant every setting, test in by_setting {
      cuts[..done].has(Cut { setting, outcome: test.outcome })
    }

    invariant every seen in cuts[..done] {
      by_setting.get(seen.setting) is some(test)
        and (seen.outcome == :clean or test.outcome != :clean)
    }

    by_setting[cut.setting] = if by_setting.get(cut.setting) is some(earlier) {
      earlier.repeated(cut.outcome)
    } else {
      Test { setting: cut.setting, outcome: cut.outcome }
    }
  }

  by_setting.values().sorted_by(test => (test.setting.speed, test.setting.power))
}
