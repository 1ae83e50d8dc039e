// Calculates how a stack of thin, transparent coatings reflects light, and which thickness error
// uses up most of the margin that a customer's limits allow.

pub module
