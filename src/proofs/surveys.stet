// What it means for a survey to be true of a State, and why one stays true as the State changes.
part of surveys

// The definition `name` as it's stored, or as it would be after an edit.
spec fn definition_in(state: State, proposed: Edit?, name: Name) -> Frozen<Definition>? {
  if proposed is some(it) {
    it.definition_after(state, name)
  } else {
    state.definitions.row(name)?.definition
  }
}

spec fn is_from(found: Inheritance, state: State, proposed: Edit?) -> Bool {
  every at, name in found.layers.ancestors {
    identical(definition_in(state, proposed, name), some(found.layers.rows[at].definition))
  }
}

// Whether the rules of inheritance resolve the dataset's contract to `resolved`, with or without an
// edit, from ancestors that are all `among` these.
spec fn resolves_to(
  resolved: Contract,
  dataset: Name,
  state: State,
  proposed: Edit?,
  among: Map<Name, Int>,
) -> Bool {
  own = (if proposed is some(it) {
    it.contract_after(state, dataset)
  } else {
    state.contracts.row(dataset)?.definition
  }) else return false

  any found: Inheritance {
    found.gives(own, resolved)
      and is_from(found, state, proposed)
      and every name in found.layers.ancestors { among.has(name) }
  }
}

spec fn is_difference(
  difference: Difference?,
  before: Contract,
  after: Contract,
  profile: Profile,
) -> Bool {
  (difference is some(it) and it.breaks())
      == (violations.is_safe_to_use(before, profile)
        and not violations.is_safe_to_use(after, profile))
    and any found_before: List<Violation> {
      any found_after: List<Violation> {
        violations.are_all_of(found_before, before, profile)
          and violations.are_all_of(found_after, after, profile)
          and differences.is_between(difference, found_before, found_after)
      }
    }
}

spec fn Latest.is_of(self, dataset: Name, state: State) -> Bool {
  state.contracts.row(dataset) is some(own)
    and own.owner == @owner
    and own.text_revision == @text_revision
    and state.latest_version(dataset) == @version
    and state.versions.row((dataset, @version)) == @posted
}

spec fn Finding.is_true_of(
  self,
  dataset: Name,
  state: State,
  proposed: Edit,
  among: Map<Name, Int>,
) -> Bool {
  profile = state.profiles.row(@latest.posted.profile_id) else return false
  @latest.is_of(dataset, state) and any before: Contract {
    any after: Contract {
      resolves_to(before, dataset, state, none, among)
        and resolves_to(after, dataset, state, proposed, among)
        and is_difference(@difference, before, after, profile)
    }
  }
}

spec fn are_revisions_in(inherited: Map<Name, Int>, state: State) -> Bool {
  every name, revision in inherited { state.definitions.row(name)?.text_revision == revision }
}

spec fn Survey.is_sound_in(self, state: State) -> Bool {
  are_revisions_in(@inherited, state) and every dataset, finding in @findings {
    finding.is_true_of(dataset, state, @proposed, @inherited)
  }
}

spec fn reaches(proposed: Edit, dataset: Name, state: State) -> Bool {
  match proposed.target {
    :definition(name) => any stored: Layers {
      stored.are_of_dataset(dataset, state) and stored.ancestors.has(name)
    }
    :contract(edited) => edited == dataset and state.contracts.row(dataset) is not none
  }
}

// Whether each finding is true of this one State, and no reached dataset that has a version lacks
// one.
pub spec fn Survey.describes(self, state: State) -> Bool {
  @is_sound_in(state) and every dataset: Name {
    if reaches(@proposed, dataset, state) and state.latest_version(dataset) is not none {
      @findings.has(dataset)
    }
  }
}

// Whether each finding that `taken_in(state)` would keep is true of that State.
pub spec fn Survey.may_be_reused_in(self, state: State) -> Bool {
  if are_revisions_in(@inherited, state) {
    every dataset, finding in @findings {
      if finding.latest.is_of(dataset, state) {
        finding.is_true_of(dataset, state, @proposed, @inherited)
      }
    }
  }
}

// That holds of any later State, whatever was posted, deleted or edited in between.
pub proof fn a_survey_may_be_reused(survey: Survey, earlier: State, later: State) {
  require survey.describes(earlier) and earlier.is_valid() and later.follows(earlier)
  claim survey.may_be_reused_in(later)

  prove every dataset, finding in survey.findings {
    if are_revisions_in(survey.inherited, later) and finding.latest.is_of(dataset, later) {
      finding.is_true_of(dataset, later, survey.proposed, survey.inherited)
    }
  } by {
    a_finding_stays_true(finding, dataset, earlier, later, survey.proposed, survey.inherited)
  }
}

proof fn a_finding_stays_true(
  finding: Finding,
  dataset: Name,
  earlier: State,
  later: State,
  proposed: Edit,
  among: Map<Name, Int>,
) {
  require earlier.is_valid() and later.follows(earlier)
  require are_revisions_in(among, earlier) and are_revisions_in(among, later)
  require finding.is_true_of(dataset, earlier, proposed, among)
    and finding.latest.is_of(dataset, later)
  claim finding.is_true_of(dataset, later, proposed, among)

  prove every name, _ in among {
    identical(earlier.definitions.row(name)?.definition, later.definitions.row(name)?.definition)
  }

  prove identical(
    earlier.contracts.row(dataset)?.definition,
    later.contracts.row(dataset)?.definition,
  )
  prove every resolved: Contract {
    every with_edit: Edit? {
      if resolves_to(resolved, dataset, earlier, with_edit, among) {
        resolves_to(resolved, dataset, later, with_edit, among)
      }
    }
  }
}

proof fn more_revisions_keep_it_true(
  finding: Finding,
  dataset: Name,
  state: State,
  proposed: Edit,
  fewer: Map<Name, Int>,
  more: Map<Name, Int>,
) {
  require every name, _ in fewer { more.has(name) }
  claim if finding.is_true_of(dataset, state, proposed, fewer) {
    finding.is_true_of(dataset, state, proposed, more)
  }

  prove every resolved: Contract {
    every with_edit: Edit? {
      if resolves_to(resolved, dataset, state, with_edit, fewer) {
        resolves_to(resolved, dataset, state, with_edit, more)
      }
    }
  }
}

spec fn keeps_its_pass(
  profile: Profile,
  dataset: Name,
  state: State,
  proposed: Edit,
  among: Map<Name, Int>,
) -> Bool {
  any before: Contract {
    any after: Contract {
      resolves_to(before, dataset, state, none, among)
        and resolves_to(after, dataset, state, proposed, among)
        and if violations.is_safe_to_use(before, profile) {
          violations.is_safe_to_use(after, profile)
        }
    }
  }
}

// The harm that a safe save has to avoid: a latest version that's safe to use before it, and not
// after.
pub spec fn is_harmless(proposed: Edit, state: State) -> Bool {
  every dataset: Name {
    if reaches(proposed, dataset, state) and state.latest_version(dataset) is some(version) {
      state.versions.row((dataset, version)) is some(posted)
        and state.profiles.row(posted.profile_id) is some(profile)
        and any among: Map<Name, Int> { keeps_its_pass(profile, dataset, state, proposed, among) }
    }
  }
}

// A dataset that an edit doesn't reach keeps the same layers, and so the same verdict.
pub proof fn only_a_reached_dataset_changes(
  proposed: Edit,
  state: State,
  edited: State,
  dataset: Name,
  stored: Layers,
) {
  require proposed.turns(state, edited) and stored.are_of_dataset(dataset, state)
  claim reaches(proposed, dataset, state) or stored.are_of_dataset(dataset, edited)
}
