.summary { display: grid; max-width: 14rem }

small { overflow: hidden; text-overflow: ellipsis; white-space: nowrap }
