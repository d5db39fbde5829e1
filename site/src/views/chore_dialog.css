.delete { margin-right: auto }
