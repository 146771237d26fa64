# Tortillas for Tomorrow's Route

An HTTP service on Postgres that sets each shop's daily tortilla delivery from past drops and stale returns, allowing for the days it sold out.
