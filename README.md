# Household Charging Headroom

An HTTP service that records a home's electrical load, and replays each night with a car charger
added. SPEC.md has the brief, and NOTES.md has the rules.
