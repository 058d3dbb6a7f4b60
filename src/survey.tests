import ./tree { Entry, Kind, Node }

fn folder(targets: [NodeId]) -> Node {
  Node { path: "", kind: :folder, entries: targets.map(node => Entry { name: "{node}", node }) }
}

fn leaf(kind: Kind) -> Node { Node { path: "", kind } }

// Node 0 is public. Node 1 is private until the 9th, and node 2 until the 8th.
fn with_survey(nodes: [Node], check: fn(Survey)) {
  tree = Tree { nodes, public_path: Entry { name: "public", node: 0 }, private_folders: [1, 2] }
  reveals = schedule.parse("2027-01-09 late\n2027-01-08 soon")
  check(Survey.new(tree, reveals))
}

test "a file that's both public and secret is exposed, until its latest date" {
  nodes = [
    folder([2, 5]),
    folder([6]),
    folder([3, 4]),
    leaf(:file(1)),
    leaf(:file(2)),
    leaf(:file(3)),
    folder([4]),
  ]
  with_survey(nodes, survey => {
    expect survey.findings(Map()) == Findings {
      leaks: [3, 4].map(file => Leak { secrets: [file], exposures: [file] }),
      gaps: [],
    }

    expect survey.findings(Map()).verdict() == :exposed
    expect survey.secret_until(3).day == 8 and survey.secret_until(4).day == 9
  })
}

test "a campaign is clear only if all that's public or secret was read" {
  for holder, verdict in [Verdict.incomplete, :incomplete, :incomplete, :clear] {
    var nodes: List<Node> = [
      folder([]),
      folder([]),
      folder([]),
      folder([]),
      leaf(:unread("locked")),
    ]
    nodes[holder] = folder([4])
    with_survey(nodes, survey => { expect survey.findings(Map()).verdict() == verdict })
  }
}

test "a file is read only if another on the other side has its size" {
  var nodes: List<Node> = [folder([3, 4, 5, 6]), folder([6, 7]), folder([8, 9])]
  for size in [10, 20, 20, 30, 10, 40, 40] { nodes.push(leaf(:file(size))) }
  with_survey(nodes, survey => { expect survey.files_to_compare().sorted() == [3, 7] })
}

test "an approval spares the files with its digest, but none that couldn't be read" {
  var nodes: List<Node> = [folder([3, 4, 5, 6]), folder([3, 4, 7]), folder([8])]
  for size in [1, 2, 3, 4, 3, 4] { nodes.push(leaf(:file(size))) }
  var readings = Readings(), approvals = Approvals()
  for (file, byte) in [(3, 1), (5, 2), (7, 2), (6, 3), (8, 3)] {
    readings[file] = :digest([u8(byte); 32])
  }

  for byte in [2, 9, 1] { approvals[[u8(byte); 32]] = "note {byte}" }
  with_survey(nodes, survey => {
    expect survey.files_to_identify() == [3, 4]
    expect survey.findings(readings, approvals: approvals) == Findings {
      leaks: [Leak { secrets: [4], exposures: [4] }, Leak { secrets: [8], exposures: [6] }],
      gaps: [],
      spared: [
        Spared { note: "note 2", files: Leak { secrets: [7], exposures: [5] } },
        Spared { note: "note 1", files: Leak { secrets: [3], exposures: [3] } },
      ],
    }
  })
}

test "a public name for a secret folder is at risk if all that it holds is approved" {
  nodes = [folder([1]), folder([3]), folder([]), leaf(:file(0))]
  var readings = Readings(), approvals = Approvals()
  readings[3] = :digest([0; 32])
  approvals[[0; 32]] = "empty"
  with_survey(nodes, survey => {
    expect survey.findings(readings).risks.is_empty()
    expect survey.findings(readings, approvals: approvals).risks
      == [Risk { path: "public/1", reason: :into_secret_folder(survey.reveals[0].date) }]
  })
}
