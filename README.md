# Contract Verdict Service

An HTTP service that says whether a version of a dataset meets its contract.
