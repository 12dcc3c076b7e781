// Builds the table of old and new docket numbers when two court divisions merge.

pub module

import ./numbers

pub type Serial = numbers.Serial

pub type CaseType = numbers.CaseType

pub type Year = numbers.Year

pub type OldNumber = numbers.OldNumber
pub type NewNumber = numbers.NewNumber
pub type DivisionCode = numbers.DivisionCode
