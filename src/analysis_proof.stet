// Shows that the order of the rows never changes the answer.
part of analysis

pub proof fn row_order_is_ignored(a: [Cut], b: [Cut], request: Request) {
  require a.size > 0, is_permutation(a, b)
  require analyze(a, request) returns _, analyze(b, request) returns _
  claim analyze(a, request) == analyze(b, request)

  permutation_size(a, b)
  survey.same_rows_merge_alike(a, b)
  (first, second) = (analyze(a, request), analyze(b, request))
  prove first.mesh == second.mesh
  prove first.region == second.region
  log_is_only_checked(a, b, first.mesh, first.region, request)
  prove first.verdict == second.verdict
}

// Once the rows are merged, they only serve to check the verdict, and have no say in it.
proof fn log_is_only_checked(a: [Cut], b: [Cut], mesh: Mesh, region: Region, request: Request) {
  require decide(a, mesh, region, request) returns _, decide(b, mesh, region, request) returns _
  claim decide(a, mesh, region, request) == decide(b, mesh, region, request)
}
