운영위원회는 「한빛 회관」으로 옮깁니다.
별관과 공방은 한빛은행 옆에 있습니다.
