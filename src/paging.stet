// Lists of rounds, a page at a time.
import json { Json }
import server/http
import ./state { Status }

pub type PageSize = Int where 1 <= it <= 200

// `from` is the `next` of the page before.
pub data PageWanted is http.Query { from: Text = "", limit: PageSize = 50 }

pub data RoundSummary { id: Text, title: Text, status: Status }

pub data RoundList { rounds: List<RoundSummary>, next: Text? }
pub RoundList is Json { writes_null = true }
