# Tree Plot Remeasurement

An HTTP service that matches a crew's new tree measurements to a sample plot's previous survey.
