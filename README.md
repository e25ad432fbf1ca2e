# Add-on service

An HTTP service on Postgres that installs, upgrades and removes a business platform's add-ons, and
preserves the fields, views and rules that customers have adopted or changed.
