// A print that she has yet to answer for, which may take several tries.
import ./fair { Fair }
import ./numbering
import ./pass { Pass }

// The passes that the tries have put on the record, as they came off the printer.
pub type Tries { pub readonly papers: List<Pass> = [] }
  claim every paper in @papers { not paper.is_lost and paper.printed_tabs is none }

pub fn Tries.new() -> Tries { Tries {} }

// Records another try, with these people's passes.
pub fn Tries.add(edit self, edit fair: Fair, wearers: Set<Int>) {
  // They gain just the passes that the record does.
  claim @papers.size >= old @papers.size and @papers[..old @papers.size] == old @papers
  claim fair.worn == old fair.worn + @papers[old @papers.size..]

  recorded = fair.worn.size
  due = fair.passes().filter(paper => wearers.has(paper.wearer))
  numbering.issue(edit fair, due, tried: @papers)
  @papers.extend(fair.worn[recorded..])
}

pub fn Tries.scrap(self, edit fair: Fair) {
  // It forgets these passes, and no others.
  claim every paper: Pass {
    fair.copies(paper) == max(old fair.copies(paper) - @papers.count(it => it == paper), 0)
  }

  // One that has been snipped or reported lost was on paper after all.
  claim every paper in old fair.worn {
    if paper.is_lost or paper.printed_tabs is not none { fair.worn.has(paper) }
  }

  for paper in @papers { fair.forget_one_copy(paper) }
}
