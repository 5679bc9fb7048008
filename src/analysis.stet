// Everything that the report and the plot show.
import ./cuts { Cut }
import ./mesh as meshes { Mesh }
import ./plane { Margin, Steps }
import ./recommend { Recommendation }
import ./region as regions { Region }
import ./survey

// With no margin, the request is for the setting with the most room for error.
pub data Request { margin: Margin?, steps: Steps = Steps {} }

pub type Verdict =
  | fastest(Recommendation)
  | roomiest(Recommendation)
  | too_wide(requested: Margin, widest: Margin)
  | no_room
  | no_region

pub fn Verdict.recommendation(self) -> Recommendation? {
  match self {
    :fastest(chosen) | :roomiest(chosen) => chosen
    :too_wide(_, _) | :no_room | :no_region => none
  }
}

pub data Analysis { cut_count: Size, mesh: Mesh, region: Region, verdict: Verdict }

pub fn analyze(log: [Cut], request: Request) -> Analysis {
  require log.size > 0

  mesh = meshes.triangulate(survey.merge(log))
  region = regions.dependable(mesh)
  verdict = decide(log, mesh, region, request)
  Analysis { cut_count: log.size, mesh, region, verdict }
}

fn decide(log: [Cut], mesh: Mesh, region: Region, request: Request) -> Verdict {
  if region.triangles.is_empty() { return :no_region }

  steps = request.steps
  if request.margin is some(margin) {
    if recommend.choose(log, mesh, region, margin, steps) is some(chosen) {
      return :fastest(chosen)
    }

    widest = recommend.widest_margin(region, margin, steps) else return :no_room
    return :too_wide(margin, widest)
  }

  // Room is measured as the same share of the tested range on each axis.
  scale = mesh.bounds.scale()
  shape = Margin { speed: scale.speed, power: scale.power }
  widest = recommend.widest_margin(region, shape, steps) else return :no_room
  :roomiest(recommend.choose(log, mesh, region, widest, steps) else panic("that margin fits"))
}
