// Date arithmetic in the calendars of climate models.

pub module

must be proved
must not panic
