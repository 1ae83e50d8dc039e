part of report

proof fn ranking_has_each_error_once(ranking: [Risk], verdicts: [Verdict], design: Design) {
  require verdicts.size > 0, ranking.all_distinct(risk => risk.sensitivity.source)
  require every verdict in verdicts { has_each_error_once(verdict.errors(), design) }
  require every risk in ranking { is_from(risk, verdicts) }
  require every sensitivity in verdicts[0].sensitivities { covers(ranking, sensitivity) }

  spec ranked = ranking.map(risk => risk.sensitivity.source)
  claim has_each_error_once(ranked, design)

  prove every risk in ranking { risk.sensitivity.source.is_in(design) }
}
