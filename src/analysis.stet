// Everything that the report and the plot show.
import ./cuts { Cut }
import ./mesh as meshes { Mesh }
import ./plane { Margin, Steps }
import ./recommend { Recommendation }
import ./region as regions { Region }
import ./survey

pub data Request { margin: Margin, steps: Steps = Steps {} }

pub type Verdict = fastest(Recommendation) | no_fit(Margin) | no_region

pub fn Verdict.recommendation(self) -> Recommendation? {
  match self {
    :fastest(chosen) => chosen
    :no_fit(_) | :no_region => none
  }
}

pub data Analysis { cut_count: Size, mesh: Mesh, region: Region, verdict: Verdict }

pub fn analyze(log: [Cut], request: Request) -> Analysis {
  require log.size > 0

  mesh = meshes.triangulate(survey.merge(log))
  region = regions.dependable(mesh)
  verdict = decide(log, mesh, region, request)
  Analysis { cut_count: log.size, mesh, region, verdict }
}

fn decide(log: [Cut], mesh: Mesh, region: Region, request: Request) -> Verdict {
  if region.triangles.is_empty() { return :no_region }
  chosen = recommend.choose(log, mesh, region, request.margin, request.steps)
    else return :no_fit(request.margin)
  :fastest(chosen)
}
