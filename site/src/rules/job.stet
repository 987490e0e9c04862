// One list, read and split in one way, together with what the person has chosen about it. They're
// one value so that no part can be replaced without the others.
import ./choices { Choices }
import ./file_text { Source }
import ./repair { Chain }
import ./survey { Survey }

pub type Job {
  pub readonly source: Source,
  pub readonly surveyed: Survey,
  pub readonly chosen: Choices,
}
  claim @surveyed.sheet.pasted == @source.text
  claim every method {
    identical(@source, old @source) and identical(@surveyed, old @surveyed)
  }
  claim every method except [set_approved] { identical(@chosen.approved, old @chosen.approved) }
  claim every method except [set_included] { identical(@chosen.skipped, old @chosen.skipped) }

pub fn Job.new(take source: Source, take surveyed: Survey) -> Job {
  proved require surveyed.sheet.pasted == source.text
  claim identical(result.source, source) and identical(result.surveyed, surveyed)
  claim result.chosen.approved.is_empty() and result.chosen.skipped.is_empty()

  Job { source, surveyed, chosen: Choices {} }
}

pub fn Job.set_approved(edit self, chain: Chain, is_approved: Bool) {
  claim @chosen.approved.has(chain) == is_approved
  claim every other: Chain {
    other == chain or @chosen.approved.has(other) == (old @chosen).approved.has(other)
  }

  claim identical(@chosen.skipped, old @chosen.skipped)

  if is_approved { @chosen.approved.add(chain) } else { @chosen.approved.swap_remove(chain) }
}

pub fn Job.set_included(edit self, index: Size, is_included: Bool) {
  claim @chosen.skipped.has(index) == not is_included
  claim every other: Size {
    other == index or @chosen.skipped.has(other) == (old @chosen).skipped.has(other)
  }

  if is_included { @chosen.skipped.swap_remove(index) } else { @chosen.skipped.add(index) }
}
