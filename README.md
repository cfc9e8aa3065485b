# Promote the Promising Runs

An HTTP service that gives many candidate settings a short run, and lets only the best continue.
