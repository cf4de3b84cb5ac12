# Notes

## Open questions
- Is a service that doesn't answer breaking its promises? Here it isn't: with no response they are
  untested. The run still exits with 3, so that an outage never looks like a pass.
- Should an untested promise fail a run? Here it does only with `--strict`, since a healthy service
  may have no data for an optional field.

## Rules that must always hold
1. A promise that no response exercised is never marked as kept.
2. A promise that any response broke is marked as broken, and the run doesn't pass.
3. An absent field, a null and an empty value are always told apart.
4. Every violation names its request, and the exact place in the response.
5. Every route that real identifiers lead to is called, and no identifier is made up.
6. Checking only reads, and nothing that the service sends can steer a request to another place.
