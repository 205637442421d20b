// Shows a model and its decisions as plain text.
import unicode
import ./bits { Bits }
import ./decisions { Decision, Model }
import ./grades { Finding, Grade }

pub fn weight_table(model: Model) -> Text {
  var rows: List<List<Text>> = [["field", "grade", "among matches", "by chance", "weight"]]
  for field in model.fields {
    (m, u, weights) = (field.among_matches, field.by_chance, field.weights)
    for (grade, among_matches, by_chance, weight) in [
      (Grade.equal, m.equal, u.equal, weights.equal),
      (Grade.close, m.close, u.close, weights.close),
      (Grade.different, m.different, u.different, weights.different),
    ] {
      if by_chance == 0.0 { continue }  // The comparison never gave this grade.
      rows.push([
        field.name,
        grade.name,
        percent(among_matches),
        percent(by_chance),
        signed(weight),
      ])
    }
  }

  // These lines are a table of their own, so that they don't widen the first column.
  var notes: List<List<Text>> = model.groups.map(group => ["together: {names_of(model, group)}"])
  if not model.strict.is_empty() { notes.push(["strict: {names_of(model, model.strict)}"]) }

  unicode.format_table(rows, [:left, :left, :right, :right, :right])
    + unicode.format_table(notes, [])
}

fn names_of(model: Model, fields: [Int]) -> Text {
  fields.map(field => model.fields[field].name).join(", ")
}

pub fn explain(model: Model, decision: Decision) -> Text {
  var rows = List<List<Text>>()
  for i, item in decision.evidence {
    var description = describe(item.finding)
    if model.covered_by(decision, i) is some(best) {
      alone = signed(model.worth_alone(decision, i))
      description += ", covered by {model.fields[best].name} ({alone} alone)"
    }

    if decision.is_held_back and item.finding == :different and model.strict.has(i) {
      description += ", so held back"
    }

    rows.push([model.fields[i].name, signed(item.weight), description])
  }

  likelihood = percent(model.probability(decision.score))
  rows.push(["score", signed(decision.score), "{decision.verdict.name}, {likelihood} likely"])
  unicode.format_table(rows, [:left, :right])
}

fn describe(finding: Finding) -> Text {
  match finding {
    :equal(holders) | :close(holders) => "{finding.grade().name}, shared by {holders} records"
    :different | :missing => finding.grade().name
  }
}

fn signed(weight: Bits) -> Text {
  if weight > 0 { "+{weight}" } else { "{weight}" }
}

fn percent(share: F64) -> Text { "{(share * 100.0).to_fixed(3)}%" }
