// How the player has set up each act, which is saved in the browser.
import json { Json }
import ./rehearsal { Rehearsal }
import ./ribbon { Perch }

// The key is an act's number, counting from 0.
pub data Promptbook { pages: Map<Int, Rehearsal> = Map() }
pub Promptbook is Json

// A page that was written for another perch, as by another version of the act, is no use.
pub fn Promptbook.page_for(self, act: Int, perch: Perch) -> Rehearsal? {
  claim result == if @pages.get(act)?.perch == some(perch) { @pages.get(act) } else { none }

  page = try @pages.get(act)
  if page.perch == perch { some(page) } else { none }
}

pub fn Promptbook.write(edit self, act: Int, rehearsal: Rehearsal) {
  // The act reads back as it was written, and no other is touched.
  claim @page_for(act, rehearsal.perch) == some(rehearsal)
  claim every other: Int { other == act or @pages.get(other) == old @pages.get(other) }

  @pages[act] = rehearsal
}
