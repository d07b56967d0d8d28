// A sample plot: its register of trees, and the survey that's open, if there is one.
import error
import time { Date }
import server/store
import ./survey { Survey }
import ./tolerances { Tolerances }
import ./trees { Tree }

pub type Plot {
  pub readonly tolerances: Tolerances,

  // Every tree that a committed survey has found. None is ever removed, so an index is for good.
  pub readonly trees: List<Tree> = [],

  pub readonly surveyed_on: Date? = none,  // The date of the latest committed survey.
  pub readonly survey: Survey? = none,

  // Every change adds 1. A client sends the one that it saw, so nobody acts on data that has
  // changed.
  pub readonly revision: Int = 1,
}

pub Plot is store.Row

pub fn Plot.new(tolerances: Tolerances) -> Plot { Plot { tolerances } }

pub fn Plot.set_tolerances(edit self, tolerances: Tolerances) {
  @tolerances = tolerances
  @revision += 1
}

pub fn Plot.check_revision(self, seen: Int) {
  if seen != @revision {
    fail error.conflict("the plot has changed, and is now at revision {@revision}", code: "stale")
  }
}

pub fn Plot.open_survey(self) -> read Survey {
  @survey else fail error.not_found("the plot has no open survey")
}

// Opens a survey, or replaces the open one. It has to have been matched against these trees.
pub fn Plot.put_survey(edit self, take survey: Survey) {
  for line in survey.lines {
    if line.tree() is some(tree) and not @is_open_tree(tree) {
      panic("a closed or unknown tree is matched")
    }
  }

  @survey = survey
  @revision += 1
}

fn Plot.is_open_tree(self, tree: Size) -> Bool { tree < @trees.size and not @trees[tree].is_closed }
