// Shows how two runs compare: that the order of the rows never changes the answer, that planning a
// trial is no evidence, that making its cuts earns what it promised, and that backing off slows the
// recommendation and changes nothing else.
part of analysis

pub proof fn row_order_is_ignored(a: [Cut], b: [Cut], request: Request) {
  require a.size > 0, is_permutation(a, b)
  require analyze(a, request) returns _, analyze(b, request) returns _
  claim analyze(a, request) == analyze(b, request)

  permutation_size(a, b)
  survey.same_rows_merge_alike(a, b)
  (first, second) = (analyze(a, request), analyze(b, request))
  prove first.mesh == second.mesh
  prove first.region == second.region
  prove first.verdict == second.verdict
}

pub proof fn a_plan_is_no_evidence(log: [Cut], request: Request, usual: Request) {
  require log.size > 0, usual == Request { ..request, faster_within: none }
  require analyze(log, request) returns _, analyze(log, usual) returns _
  claim analyze(log, request).verdict == analyze(log, usual).verdict
  claim analyze(log, request).region == analyze(log, usual).region
  claim analyze(log, request).mesh == analyze(log, usual).mesh
  claim analyze(log, request).cut_count == analyze(log, usual).cut_count
  claim analyze(log, request).plan is :found(_)
    or analyze(log, request).suggestions == analyze(log, usual).suggestions
}

// The second run has the same margins and steps, but needn't ask for another trial. If it backs
// off, it starts from the promised setting.
pub proof fn a_promise_is_kept(
  log: [Cut],
  request: Request,
  planned: trial.Trial,
  later: [Cut],
  again: Request,
) {
  require log.size > 0, later.size > 0
  require analyze(log, request) returns _, analyze(later, again) returns _
  require analyze(log, request).plan == :found(planned)
  require survey.is_logged_clean(log, planned.cuts, later)
  require again.margin == request.margin and again.steps == request.steps
  claim match analyze(later, again).verdict {
    :fastest(chosen) => chosen.setting == planned.earns
    :backed_off(_, from) | :none_slower(from) => {
      again.back_off is not none and from.fastest.setting == planned.earns
    }
    else => false
  }

  survey.with_clean_is_a_merge(log, planned.cuts, later)
}

// What backing off means to someone who compares the run with one that doesn't.
pub proof fn backing_off_only_slows(
  log: [Cut],
  request: Request,
  percent: Percent,
  usual: Request,
) {
  require log.size > 0, request.back_off == percent, usual == Request { ..request, back_off: none }
  require analyze(log, request) returns _, analyze(log, usual) returns _

  // Whatever is recommended is at least that many percent slower.
  claim if analyze(log, request).verdict.recommendation() is some(slower) {
    analyze(log, usual).verdict.recommendation() is some(fastest)
      and 100 * slower.setting.speed <= (100 - percent) * fastest.setting.speed
  }

  // It starts from the usual recommendation, and with none, the verdict is the usual one.
  claim if analyze(log, usual).verdict.recommendation() is some(fastest) {
    analyze(log, request).verdict is :backed_off(_, from) | :none_slower(from)
      and from == BackOff { fastest, percent }
  } else {
    analyze(log, request).verdict == analyze(log, usual).verdict
  }

  claim analyze(log, request).region == analyze(log, usual).region
  claim analyze(log, request).mesh == analyze(log, usual).mesh
  claim analyze(log, request).cut_count == analyze(log, usual).cut_count
  claim analyze(log, request).plan == analyze(log, usual).plan
  claim analyze(log, request).suggestions == analyze(log, usual).suggestions
}
