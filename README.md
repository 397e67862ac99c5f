# Design rainfall for culverts

An HTTP service on Postgres that finds each year's heaviest bursts in rain gauge records, and ranks
culverts by how far the resulting flows exceed their capacity. SPEC.md is the brief.
