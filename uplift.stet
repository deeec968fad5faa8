// Mergeable totals for comparing averages and ratios between the groups of an experiment.

pub module
