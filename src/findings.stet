// What the checker can say about a loop.

pub table Verdict | label: Str         | adjective: Str {
  depends         | "depends on order" | "order-dependent"
  unknown         | "unknown"          | "unknown"
  harmless        | "harmless"         | "harmless"
}

pub table Class | label: Str {
  unknown       | "unknown effect"
}

// In an explanation, NAME is the finding's name and OTHER is its detail.
pub table Reason | verdict: Verdict | explanation: Str {
  unknown_effect | :unknown         | "it OTHER"
}

pub data Finding {
  line: Int,
  class: Class,
  reason: Reason,
  name: Text = "",  // What's changed, such as `total` or `game.catcher`.
  detail: Text = "",
}

pub fn verdict(findings: [Finding]) -> Verdict {
  claim (result == :harmless) == findings.all(finding => finding.reason.verdict == :harmless)

  if findings.any(finding => finding.reason.verdict == :depends) { return :depends }
  if findings.any(finding => finding.reason.verdict == :unknown) { return :unknown }
  :harmless
}
