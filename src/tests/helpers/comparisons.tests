// Helpers that ask the server to compare 1.0 with 2.0, and check its reply. Each option begins
// with "&".
import server/scenarios { Reply }
import ./scenes { admin }

pub const comparison_path = "/comparison?baseline=1.0&candidate=2.0"

pub fn compared(options: Str = "") -> Reply { admin().get("{comparison_path}{options}") }

pub fn matched(options: Str = "") -> Reply { compared("&match=month{options}") }

// Here 2.0 is the baseline.
pub fn swapped(options: Str = "") -> Reply {
  admin().get("/comparison?baseline=2.0&candidate=1.0{options}")
}

// Also expects that swapping the versions only swaps the winner.
pub fn expect_verdict(verdict: Str, options: Str = "") {
  expect compared(options).text_at("verdict") == verdict
  expect swapped(options).text_at("verdict") == match verdict {
    "baseline_better" => "candidate_better"
    "candidate_better" => "baseline_better"
    else => verdict
  }
}

pub fn expect_matched_verdict(verdict: Str, options: Str = "") {
  expect_verdict(verdict, "&match=month{options}")
}

// `place` is a version's totals or its side of a group, such as "groups.0.candidate".
pub fn expect_figures(reply: Reply, place: Str, km: Int, episodes: Int, unrated: Int) {
  expect reply.json_at("{place}.km") == "{km}.0" and reply.int_at("{place}.episodes") == episodes
  expect reply.int_at("{place}.unrated_episodes") == unrated
}
