.list small { white-space: normal }
