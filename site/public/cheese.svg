<svg xmlns="http://www.w3.org/2000/svg" viewBox="0 0 32 32"><path d="M2 15 21 5c5 1 9 5 9 10z" fill="#fcd667"/><path d="M2 15h28v12H2z" fill="#eaa92a"/><g fill="#b9770e"><circle cx="9" cy="21" r="2.4"/><circle cx="18" cy="19.5" r="1.6"/><circle cx="24" cy="23" r="2"/></g></svg>
