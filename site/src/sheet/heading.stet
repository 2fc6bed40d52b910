import ./wording { Language }

// What every poster of a line has in common, apart from its date.
pub data Heading { number: Text = "", operator: Text = "", language: Language = :czech }
