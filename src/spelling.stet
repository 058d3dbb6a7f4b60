// Spells routes as paths that begin as the user's options and schedule do. They aren't escaped.
import ./campaign { join }
import ./routes { Routes, Step }
import ./survey { Survey }
import ./tree { NodeId }

pub fn public_path_by(survey: Survey, steps: [Step]) -> Text {
  spell(survey.public_routes, survey.public_path.name, steps)
}

pub fn public_path_to(survey: Survey, node: NodeId) -> Text {
  public_path_by(survey, survey.public_routes.route_to(node))
}

// The shortest public path that ends with this step, or with none, the public path itself.
pub fn public_path_of(survey: Survey, last_step: Step?) -> Text {
  step = last_step else return public_path_by(survey, [])
  public_path_by(survey, survey.public_routes.route_to(step.folder) + [step])
}

pub fn secret_path_to(survey: Survey, node: NodeId) -> Text {
  found = survey.secret_routes
  spell(found, survey.reveals[survey.holder_of(node)].folder, found.route_to(node))
}

pub fn any_path_to(survey: Survey, node: NodeId) -> Text {
  if survey.is_public(node) { public_path_to(survey, node) } else { secret_path_to(survey, node) }
}

fn spell(found: Routes, start: Str, steps: [Step]) -> Text {
  if steps.is_empty() { return start }
  names = steps.map(step => found.entry_at(step).name)
  join(start.trim_suffix("/"), names.join("/"))
}
