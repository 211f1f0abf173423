// What the tables and the conclusion both judge.
import ./scores { Score }
import ./significance { Strictness }

// The layouts in listed order, with each one's score on each day, and how clear a difference
// between two of them has to be. The scores are borrowed, since a long trial has millions.
pub data Contest { names: List<Text>, scores_by_layout: [List<Score>], strictness: Strictness }
