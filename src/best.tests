import ./class_file
import ./helpers { as_model, diagram_for, open_paths }
import ./model { ModelClass, crowded_class, random_class }

fn expect_model_best(class: ModelClass) {
  diagram = diagram_for(class.file())
  var filter = Filter.all_open(diagram.teams.count())
  var scratch = List.filled(diagram.nodes.size, u64(0))
  grants = keep_best(class_file.parse(class.file()), diagram, edit filter, edit scratch)
  kept = open_paths(diagram.nodes, filter, diagram.root)
    .map(path => { path.map(id => as_model(diagram.teams.team(id))).sorted() })

  expect kept.sorted() == class.best(class.divisions())
  expect grants.sum() == if kept.is_empty() { 0 } else { class.wishes.size }
  for division in kept {
    for position, count in grants { expect count == class.pupils_getting(division, position + 1) }
  }
}

test "the model's best divisions are kept, and no others" {
  expect_model_best(random_class(each(0..300)))
}

test "so they are when pupils have many wishes, and some must get a late one" {
  expect_model_best(crowded_class(each(0..150)))
}

test "a class's first wishes have the same best as all of them, if they leave any division" {
  class = if each(false, true) { crowded_class(each(0..30)) } else { random_class(each(0..60)) }
  best = class.best(class.divisions())
  for limit in 1..class.projects.size {
    limited = class.with_first_wishes(limit)
    divisions = limited.divisions()
    expect divisions.is_empty() or limited.best(divisions) == best
  }
}
