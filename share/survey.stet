// The limits and the reach of a survey, which merges the likely groups of several mornings.

pub const max_survey_mornings = 10
pub const max_named_groups = 50
pub const default_reach = 300

// How many meters a likely group may be from the survey's group that it joins.
pub type Reach = Int where 50 <= it <= 1000, "Enter whole meters, from 50 to 1,000."
