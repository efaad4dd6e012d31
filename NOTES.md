# Notes

## Open questions
- **Should everything stop when everything is rejected?** If no feature or pair sets the rejected
  returns apart from the others, nothing is held. A person is told, and sending goes on.
- **Should a held return go anyway at its deadline?** SPEC.md only asks that a person is told, so it
  stays held until they act.
- **What is the agency's interface?** SPEC.md gives none, so README.md invents one. It takes each
  return's id once, which is what makes it safe to repeat a call whose reply was lost.

## Rules that must always hold
1. My return is held only if it has every feature named in an active hold.
2. A held return goes to the agency only as an occasional trial.
3. A return that still awaits its verdict counts as neither accepted nor rejected.
4. If my return is held and its deadline is near, a person is told.
5. A hold is lifted only once its trials pass, and then the earliest deadlines go first.
6. No return is lost, and none is sent again once the agency has confirmed it, whatever crashes.
7. The counts that are reported with a hold are the true counts.
