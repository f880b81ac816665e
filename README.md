# Elevation for One Runbook

An HTTP service that grants an administrator only the commands in a written repair procedure.
