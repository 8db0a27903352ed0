fiscal year ends June 30

event created
event contract ends
event audit
event employee leaves
event claim settled

hold Smith v. Acme
hold Tax inquiry: lifted 2026-03-31

rule Contracts:
  keep until the later of seven years after the contract ends and two years after the audit.

rule Invoices: keep until 6 years after the cutoff of created

rule Injury reports:
  keep until the later of
    5 years after created and
    (the earlier of 3 years after the claim settled and 10 years after the employee leaves)
