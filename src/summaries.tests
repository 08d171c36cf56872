import ./manifests
import ./samples { digest, manifest }

fn summary_of(stacks: [List<(Size, Int)>]) -> Summary {
  var summary = Summary()
  for layers in stacks { summary.add_stack(manifests.parse(manifest("web", layers))) }
  summary
}

fn report_of(summary: Summary, stored: [Size]) -> Text {
  report(summary, Diff.of(summary.sizes, Set.of(stored.map(digest))))
}

test "a missing layer is listed once, in its first place and with its largest size" {
  var summary = summary_of([[(3, 10), (1, 8), (2, 1)], [(4, 0), (1, 3), (3, 25)], [(3, 12)], []])
  summary.add_refusal()
  expect report_of(summary, stored: [2]) == """
    summary
      stacks: 4
      refused: 1
      missing {digest(3)} 25
      missing {digest(1)} 8
      missing {digest(4)} 0
      bytes to copy: 33

    """
}

test "an unknown summary has each layer once, none of them missing, and no total" {
  expect unknown_report(summary_of([[(2, 10)], [(1, 5), (2, 20)]])) == """
    summary
      stacks: 2
      refused: 0
      unknown {digest(2)} 20
      unknown {digest(1)} 5
      bytes to copy: unknown

    """
}
