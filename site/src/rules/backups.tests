import ./sample { sample_album }

// Each way to take one field out, at any depth, with that field's name.
fn each_loss(tree: json.Tree) -> List<(Text, json.Tree)> {
  var losses = List<(Text, json.Tree)>()
  match tree {
    :object(fields) => for at, name in fields.names {
      var rest = copy tree
      for (lost, part) in each_loss(fields.values[at]) {
        _ = rest.put(name, part)
        losses.push((lost, rest))
      }

      _ = rest.remove(name)
      losses.push((name, rest))
    }
    :list(items) => for at, item in items {
      for (lost, part) in each_loss(item) {
        losses.push((lost, :list(items[..at] + [part] + items[at + 1..])))
      }
    }
    else => {}
  }

  losses
}

test "the only field that the sample can do without is a year, which may not be known" {
  set_time_limit(120s)
  whole = sample_album()
  expect read_album(json.encode(whole)) == whole
  var unnoticed = List<Text>()
  for (lost, rest) in each_loss(json.parse(json.encode(whole)).root().tree()) {
    if read_album(rest.json()) is not none { unnoticed.push_unique(lost) }
  }

  expect unnoticed.join(" ") == "born died"
}
