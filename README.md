# Rock Slice on a Turntable

A microscope view of a rock slice that turns between crossed polarizing filters.
